# Notes

## Open questions about the spec
- Should copies be matched by their last references once their own identifiers are dropped? They're compared as written, as the ticket says. So if a mailer names each message last in its own line, two copies under different identifiers stay two emails, and both are listed.
- Should a copy whose line names only its own email give way to a later copy that names a parent? An email uses its first copy that has any references, so it's then a loop of one.

## Rules that must always hold
1. I never miss any text: a message leaves the reading list only if one listed message has all its paragraphs and attachments.
2. I don't reread: a message leaves the list whenever a reply below it, or a later row of its own email, has all of those.
3. Every message appears exactly once, in exactly one tree.
4. A message sits under the one that it replies to, or under a placeholder if that one is missing. With `--copies` that goes for each email, which has the references of its first copy that has any.
5. Circular references never hang the program or lose a message. Each loop loses one link, by a fixed rule.
6. The same input gives the same output, byte for byte, at any thread count.
7. Input that can't be understood is refused with its line number, and never skipped.
8. A case that stops partway through a line is never accepted, from a file or a pipe, at any size or thread count. Blanks after the last line feed don't count as a line.
9. No message is ever hidden inside another's paragraph or attachment by a carriage return.
10. Putting an extra copy of a reference earlier in its line never changes the output.
11. With `--copies`, a word-for-word copy put anywhere after its original never changes the reading list or its order, apart from line numbers.
12. No copy's text is lost: each has exactly one row, and is skipped only if one listed message has all its paragraphs and attachments.
13. A case with no copies gives the same trees and list with `--copies` as without it.
14. `--most-first` only reorders the reading list. It has the same lines, each once.
15. If no identifier is repeated, two messages with different last references are never one email.
16. Without `--copies`, if no messages disagree about a missing one's parent, their order in the file never changes which share a conversation.

## Other rules
- Only a reply below a message covers it, or with `--copies` a later row of its own email. Two people who each answer "Agreed" both stay on the list, and so does a reply that only repeats an earlier message.
- Without `--copies`, two messages with one identifier are refused, with both line numbers and a suggestion to use it.
- A `sent` line that's empty, or is a message's second, is a bad line, with or without `--copies`.
- Messages are copies of one email if they share an identifier, or have the same `sent` text and just the same paragraphs and attachments, even none. So are copies of copies.
- Where messages with one `sent` text and the same contents have two different last references among them, only those with the same last reference are matched, and those with no references aren't. The references are compared as written, even if they name copies of one email, or the message itself.
- An email stands where its first copy does in the file, and counts as one toward a branch's size.
- An empty `references` line doesn't count as having any. The references that are ignored get no placeholders.
- An email's rows go from the fewest different paragraphs and attachments to the most. Of equals, the later in the file comes first.
- A later message with an identifier is shown as `ID at line N`. The note of a cut loop names the reference as it was written.
- With `--copies`, the summary counts every copy as a message, and ends with how many are beyond their emails' first.
- Two paragraphs are the same only when their bytes are, apart from the quote mark and blanks at either end.
- Conversations are in the order of their first messages in the file, and without `--most-first` the reading list is in the order of the trees.
- With `--most-first`, the listed message that the most rows show as `covered by` comes first, across the whole case. Equal counts keep the order of the trees. The counts aren't printed.
- A word-for-word copy adds to no count, wherever it stands. Such a copy has an earlier message's identifier, `sent` text and references, and its paragraphs and attachments in the same order. Quote marks, blanks that don't count elsewhere and repeated references make no difference.
- Side branches are in file order, with placeholders after messages. Of equally large branches, the last is the main one.
- A message's own identifiers, which with `--copies` are all its email's, are ignored at the end of its line if that names anything else. So are their repeats earlier in the line, by rule 10. One that's only earlier in the line counts as any other reference, and can make a loop.
- A line that names only its own message or email is a loop of one, and counts as having references. A loop of only placeholders is cut at the one that was needed first.
- An empty paragraph doesn't count. A message with nothing in it is covered by any reply, and is listed if it has none.
- The blanks between an attachment's fingerprint and its name don't count, but those inside its name do.
- The order of a message's paragraphs, and how often each appears, don't affect what it covers.
- Lines may end in CR LF, the file may start with a byte-order mark, and text needn't be UTF-8. Identifiers can't hold ASCII control characters.
- A file that changes while it's being read is read again, though what's only added at its end may be left out.
- The first bad line is the one reported, and it comes before a repeated identifier, even one that's earlier in the file.
- Only one of a line's faults is named: a carriage return if it has one inside it, then a missing line feed, and then any other.
- At either end of a line, and after the last line feed, the blanks are spaces, tabs, carriage returns and form feeds.
- Nothing is printed on standard output for a case that's refused, or for an empty one.
- A shared footer mustn't make a case slow, even if one message in a thousand lacks it. README.md's million alerts have to take under 15 s with one of 30 paragraphs, and its chain of 20,000 under 2 s with one of 64.
- Finding covers is always exact, even where that takes minutes, as for a million contrived mixes of a few common paragraphs.
- A case can have at most 4,294,967,294 messages and missing references together, since they're numbered in 32 bits. Each mention of a missing one counts, unless it's in a copy's ignored references.
