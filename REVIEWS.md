# Reviews

## 2027-01-08, at b720846
**No bug was found.**

### What was tried
- A new model, written from the rules in README.md and NOTES.md, agreed with the built program on 20,000 generated cases of up to 70,000 messages. They had loops, missing parents, copies, `--most-first`, odd blanks, CR LF, byte-order marks, text that isn't UTF-8 and paragraphs that look like other lines, from files and pipes at 1 to 4 threads. The 24 given cases pass too.
- Cases with lines of up to 16 MB were cut short, or given a bad line, at random and near the ends of the reader's spans. Every cut inside a line and every bad line was refused with the right number.
- A file that was replaced or overwritten during a run gave one whole version's answer. Links, part-read standard input, a full disk, a folder, a case given twice and the program's own output were handled properly.
- 23 awkward shapes of a million messages each took under 3 s. Five million mixed messages gave the same output at 1 and 4 threads, and the same list when given twice with `--copies`. A paragraph of 4.4 GB was handled.

### For the owner to decide
Each of these follows README.md or NOTES.md, but could hurt a user. In the inputs, `\n` is a line feed.

1. **`--copies` can take an answer away from its question.** `message q1\ntext Renew?\nmessage q2\ntext Shred?\nmessage y1\nreferences q1\nsent Ada 9:00\ntext Yes\nmessage y2\nreferences q2\nsent Ada 9:00\ntext Yes\n` puts `y2` under `q1` and skips it, so "Shred?" looks unanswered, with no warning. The same happens to two answers from different senders that share an identifier. README.md warns only of shared identifiers. Should copies that name different parents be kept apart, or marked?
2. **A quote that's rearranged still covers.** `message a\ntext Approve:\ntext Lease\ntext Reject:\ntext Loan\nmessage b\nreferences a\n> Approve:\n> Loan\n> Reject:\n> Lease\n` skips `a`, so the reader sees only the opposite of what it said. Should order matter?
3. **`--copies --most-first` doesn't always count what the trees show,** though the ticket says to. `message a\ntext A\nmessage b\ntext B\nmessage b\ntext B\n` shows one message covered by `b` and none by `a`, yet lists `a`, `b`. Adding the unrelated `message c\ntext C\n` gives `b`, `a`, `c`. So the order in which mailboxes are joined can change the top of the list. This is the open question in NOTES.md.
4. **Nested quotes with spaces aren't recognized.** `> > Offer` is read as the paragraph `> Offer`. So in `message a\ntext Offer\nmessage b\nreferences a\ntext No\n> Offer\nmessage c\nreferences b\ntext Why\n> No\n> > Offer\n`, both `b` and `c` are listed, where `>> Offer` leaves only `c`. No text is missed, but mail that's quoted this way gets a longer list, with no warning.
5. **A message that has lost its references splits its conversation,** even if a later one gives the link. `message a\ntext Offer\nmessage b\ntext No\n> Offer\nmessage c\nreferences a b\ntext Why\n> No\n>> Offer\n` gives two conversations, and lists `a` as well as `c`.

The owner has already accepted these limits, which were seen again:
- A cut between lines can't be seen. So a run that met a file just as it was emptied for rewriting usually said "0 messages", and exited with 0.
- Contrived mixes are slow: 160,000 that each have about half of 60 paragraphs took 5 s.

Crafted hash collisions, and an edit that puts a file's time back, weren't tried.
