// What the lists of copies mean, and why expanding emails' rows keeps them trees.
part of copies

spec fn group_in(nodes: [Node], bounds: [u32], email: Int) -> [Node] {
  start = bounds.get(email) else return []
  end = bounds.get(email + 1) else return []
  nodes.slice(start, end) else []
}

// Whether each email has some nodes, and each node is once among those of its own email.
spec fn are_grouped(nodes: [Node], bounds: [u32], emails: [Email]) -> Bool {
  (every email in 0..bounds.size - 1 {
    group = group_in(nodes, bounds, email)
    group.size > 0
      and group.all_distinct(node => node)
      and every node in group { emails.get(node) is some(own) and own == email }
  })
    and every node, email in emails {
      any member in group_in(nodes, bounds, email) { member == node }
    }
}

// Whether the emails are numbered from 0, with none left out.
spec fn are_numbered(emails: [Email], count: Int) -> Bool {
  (every email in emails { email < count }) and every number in 0..count {
    any email in emails { email == number }
  }
}

// Whether each message is here once, with its email, and the emails count up from 0.
spec fn is_ranking(ranked: [Ranked], emails: [Email]) -> Bool {
  ranked.size == emails.size
    and ranked.all_distinct(one => one.message)
    and (every message in 0..emails.size {
      any one in ranked { one.message == message }
    })
    and every at, one in ranked {
      emails.get(one.message) == one.email
        and if at == 0 {
          one.email == 0
        } else {
          ranked[at - 1].email <= one.email <= ranked[at - 1].email + 1
        }
    }
}

// Whether `starts` has where each email's rows start, and where the last one's end.
spec fn Copies.are_starts(self, starts: [Int], email_rows: [Row]) -> Bool {
  starts.size == email_rows.size + 1
    and starts[0] == 0
    and (every at, row in email_rows { starts[at + 1] == starts[at] + @copies_of(row.node).size })
    and every later in 0..starts.size {
      every at in 0..later { starts[at] < starts[later] }
    }
}

// Whether each row was made from the email's row that `sources` gives for it.
spec fn Copies.are_made_from(
  self,
  rows: [Row],
  email_rows: [Row],
  starts: [Int],
  sources: [Int],
) -> Bool {
  sources.size == rows.size and starts.size == email_rows.size + 1 and every at, row in rows {
    source = sources[at]
    email_rows.get(source) is some(own)
      and starts[source] <= at < starts[source + 1]
      and @copies_of(own.node).get(at - starts[source]) == row.node
      and starts.get(source + own.size) == at + row.size
      and row.indent == own.indent
      and row.role == if at == starts[source] { own.role } else { :same_email }
  }
}

spec fn Copies.is_expansion(
  self,
  rows: [Row],
  email_rows: [Row],
  starts: [Int],
  sources: [Int],
) -> Bool {
  @are_starts(starts, email_rows)
    and rows.size == starts[email_rows.size]
    and @are_made_from(rows, email_rows, starts, sources)
}

proof fn each_copy_has_one_row(
  copies: Copies,
  rows: [Row],
  email_rows: [Row],
  starts: [Int],
  sources: [Int],
) {
  require copies.is_expansion(rows, email_rows, starts, sources),
    email_rows.all_distinct(row => row.node)
  claim rows.all_distinct(row => row.node)
  claim every node, email in copies.emails {
    if any row in email_rows { row.node == email } {
      any row in rows { row.node == node }
    }
  }

  prove every at, row in rows { copies.emails.get(row.node) == email_rows[sources[at]].node }
  prove every source, own in email_rows {
    every k, node in copies.copies_of(own.node) { rows.get(starts[source] + k)?.node == node }
  }
}

// Whether a row is in place wherever its email's row was.
spec fn Copies.keeps_place(self, rows: [Row], at: Int, email_rows: [Row], source: Int) -> Bool {
  every parent: Email {
    every is_root: Bool {
      if is_in_place(email_rows, source, parent, is_root) {
        @is_in_place(rows, at, parent, is_root)
      }
    }
  }
}

proof fn copy_is_in_place(
  copies: Copies,
  rows: [Row],
  email_rows: [Row],
  starts: [Int],
  sources: [Int],
  at: Int,
) {
  require copies.is_expansion(rows, email_rows, starts, sources), 0 <= at < rows.size
  claim copies.keeps_place(rows, at, email_rows, sources[at])

  source = sources[at]
  if at == starts[source] {
    // An email's first row replies to the last row of the email above it.
    prove every above in 0..source {
      if is_reply_to(email_rows, source, above) {
        last = starts[above + 1] - 1
        is_reply_to(rows, at, last)
          and copies.copies_of(email_rows[above].node).last() == rows[last].node
      }
    }
  }
}
