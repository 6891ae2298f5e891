# Notes

## Rules that must always hold
README.md and the comments refer to these by number. With `--copies`, each copy counts as a message.

1. No text is missed: a message leaves the reading list only if one listed message has all its paragraphs and attachments.
2. Nothing is reread: a message leaves the list whenever a reply below it, or a later row of its own email, has all of those.
3. Every message has exactly one row, in exactly one tree.
4. A message sits under the one that it replies to, or under a placeholder if that one is missing. With `--copies` that goes for each email, which has the references of its first copy that has any.
5. Circular references never hang the program or lose a message. Each loop loses one link, by a fixed rule.
6. The same input gives the same output, byte for byte, at any thread count.
7. Input that can't be understood is refused with its line number, and never skipped.
8. A case that stops partway through a line is never accepted, from a file or a pipe, at any size or thread count. Blanks after the last line feed don't count as a line.
9. No message is ever hidden inside another's paragraph or attachment by a carriage return.
10. Repeating a reference earlier in its line never changes the output.
11. With `--copies`, a word-for-word copy put anywhere after its original never changes the reading list or its order, apart from line numbers.
12. A case with no copies gives the same trees and list with `--copies` as without it.
13. `--most-first` only reorders the reading list. It has the same lines, each once.
14. If no messages share an identifier, two with different last references are never one email.
15. Without `--copies`, if no messages disagree about a missing one's parent, their order in the file never changes which share a conversation.

## Other rules
These are the ones that neither SPEC.md nor README.md gives.

**Input**
- The file may start with a byte-order mark, and text needn't be UTF-8. Identifiers can't hold ASCII control characters.
- At either end of a line, and after the last line feed, the blanks are spaces, tabs, carriage returns and form feeds.
- What's only added to the end of a file while it's being read may be left out.
- A case can have at most 4,294,967,294 messages and missing references together, since they're numbered in 32 bits. Each mention of a missing one counts, unless it's in a copy's ignored references.

**Refusals**
- The first bad line is the one reported, and only one of its faults is named: a carriage return if it has one inside it, then a missing line feed, and then any other.
- Without `--copies`, a shared identifier is reported with both line numbers and a suggestion to use that option. If the case also has a bad line, even a later one, that's reported instead.
- Nothing is printed on standard output for a case that's refused, or for an empty one.

**Comparing text**
- Two paragraphs are the same only when their bytes are, apart from the quote mark and blanks at either end. How often a paragraph appears in a message doesn't affect what that covers.
- The blanks between an attachment's fingerprint and its name don't count, but those inside its name do.
- An empty paragraph doesn't count. A message with nothing in it is covered by any reply, and is listed if it has none.
- A copy is still word for word if it differs only in quote marks, repeated references, or blanks that don't count elsewhere.

**References**
- An empty `references` line doesn't count as having any. The references that are ignored get no placeholders.
- An identifier of a message's own that's ignored at the end of its line is ignored earlier in the line too, by rule 10. One that's only earlier in the line counts as any other reference, and can make a loop.
- A loop of only placeholders is cut at the one that was needed first. The note of a cut loop names the reference as it was written.

**Order**
- Conversations are in the order of their first messages in the file.
- Side branches are in file order, with placeholders after messages. Of equally large branches, the last is the main one.

**Speed**
- README.md's million alerts have to take under 15 s with a footer of 30 paragraphs, and its chain of 20,000 under 2 s with one of 64, even if one message in a thousand lacks it.
