// Shows that a node's address leads to its message's record.
part of collection

spec fn record_end(addresses: [Address], records: [Buffer], node: Int) -> Int {
  require 0 <= node < addresses.size, addresses[node].segment < records.size

  segment = addresses[node].segment
  if addresses.get(node + 1) is some(next) and next.segment == segment {
    Int(next.offset)
  } else {
    records[segment].size
  }
}

spec fn is_stored(message: Message, addresses: [Address], records: [Buffer], node: Int) -> Bool {
  address = addresses.get(node) else return false
  buffer = records.get(address.segment) else return false
  end = record_end(addresses, records, node)
  address.offset <= end <= buffer.size <= buffer.bytes.size
    and buffer.bytes[address.offset..end] == message.record()
    and not message.id.has('\n')
    and (every item in message.items { not item.has('\n') })
    and (node + 1 == addresses.size or address.segment <= addresses[node + 1].segment)
}

spec fn are_stored(messages: [Message], addresses: [Address], records: [Buffer]) -> Bool {
  messages.size == addresses.size
    and every node, message in messages { is_stored(message, addresses, records, node) }
}

proof fn record_is_read(messages: [Message], addresses: [Address], records: [Buffer], node: Int) {
  require are_stored(messages, addresses, records), 0 <= node < addresses.size
  claim records[addresses[node].segment].bytes[addresses[node].offset..].find('\n')
    == messages[node].id.size
  claim records[addresses[node].segment].bytes[addresses[node].offset..][..messages[node].id.size]
    == messages[node].id
  claim id_in(messages[node].record()) == messages[node].id
    and items_in(messages[node].record()) == messages[node].items

  message = messages[node]
  case_file.joined_lines_split(message.items)
}

proof fn record_is_added(
  messages: [Message],
  addresses: [Address],
  records: [Buffer],
  message: Message,
  address: Address,
  last: Buffer,
) {
  require are_stored(messages, addresses, records),
    message.items.size == 0,
    not message.id.has('\n')
  require address.segment == records.size - 1,
    address.offset == records[address.segment].size,
    records[address.segment].fits()
  require last.fits(), last.text() == records[address.segment].text() + message.id + ['\n']
  claim are_stored(
    messages + [message],
    addresses + [address],
    records.with_item_at(address.segment, last),
  )
}

proof fn segment_is_in_place(segments: [Packed], k: Int) {
  require 0 <= k < segments.size
  claim messages_of(segments[..k + 1]).size
    == messages_of(segments[..k]).size + messages_in(segments[k].lines).size
    <= messages_of(segments).size
  claim every at, message in messages_in(segments[k].lines) {
    messages_of(segments)[messages_of(segments[..k]).size + at] == message
  }
}

spec fn are_addresses(addresses: [Address], segments: [Packed], firsts: [Int]) -> Bool {
  firsts.size == segments.size + 1 and every k, segment in segments {
    every i, offset in segment.starts {
      addresses.get(firsts[k] + i) is some(address)
        and address.segment == k
        and address.offset == offset
    }
  }
}

proof fn segments_are_stored(
  segments: [Packed],
  firsts: [Int],
  addresses: [Address],
  records: [Buffer],
) {
  require are_addresses(addresses, segments, firsts),
    records.size == segments.size,
    addresses.size == messages_of(segments).size
  require every k in 0..firsts.size { firsts[k] == messages_of(segments[..k]).size }
  require every later in 0..firsts.size {
    every k in 0..later { firsts[k] <= firsts[later] }
  }

  require every k, segment in segments { segment.is_whole() and records[k] == segment.records }
  claim are_stored(messages_of(segments), addresses, records)

  prove every node, message in messages_of(segments) {
    is_stored(message, addresses, records, node)
  } by {
    k = counting.part_of(firsts, node)
    segment_is_in_place(segments, k)
    case_file.messages_are_well_formed(segments[k].lines)
    if node + 1 < addresses.size {
      next = counting.part_of(firsts, node + 1)
      segment_is_in_place(segments, next)
    }
  }
}

proof fn hashes_are_joined(segments: [Packed], mask: u64) {
  require every segment in segments { segment.has_ids() and segment.hash_mask == mask }
  claim hashes_in(segments.flat_map(segment => segment.ids))
    == hashes_of(messages_of(segments), mask)

  if segments.size > 0 { hashes_are_joined(segments[..segments.size - 1], mask) }
}

proof fn all_are_well_formed(segments: [Packed]) {
  require every segment in segments { segment.has_references() }
  claim every message in messages_of(segments) { message.is_well_formed() }

  prove every segment in segments {
    every message in messages_in(segment.lines) { message.is_well_formed() }
  } by {
    case_file.messages_are_well_formed(segment.lines)
  }
}

proof fn run_is_in_place(segments: [Packed], k: Int, at: Int) {
  require 0 <= k < segments.size, 0 <= at < segments[k].runs.size, segments[k].has_references()
  claim is_run_of(
    k,
    segments[k].runs[at],
    messages_of(segments[..k]).size + count_in(segments[k].runs[..at]),
    segments.map(segment => segment.references),
    references_of(messages_of(segments)),
  )

  (packed, run) = (segments[k], segments[k].runs[at])
  own = references_of(messages_in(packed.lines))
  (before, start) = (messages_of(segments[..k]).size, count_in(packed.runs[..at]))
  end = start + run.count
  segment_is_in_place(segments, k)
  prove run.references_start == joined(own[..start]).size
  prove references_of(messages_of(segments))[before + start..before + end] == own[start..end]
  prove own == own[..start] + own[start..end] + own[end..]
}
