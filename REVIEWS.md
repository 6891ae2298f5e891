# Reviews

## 2027-01-08, at b720846
**No bug was found.**

### What was tried
- A new model, written from the rules in README.md and NOTES.md, agreed with the built program on 20,000 generated cases of up to 70,000 messages. They had loops, missing parents, copies, `--most-first`, odd blanks, CR LF, byte-order marks, text that isn't UTF-8 and paragraphs that look like other lines, from files and pipes at 1 to 4 threads. The 24 given cases pass too.
- Cases with lines of up to 16 MB were cut short, or given a bad line, at random and near the ends of the reader's spans. Every cut inside a line and every bad line was refused with the right number.
- A file that was replaced or overwritten during a run gave one whole version's answer. Links, part-read standard input, a full disk, a folder, a case given twice and the program's own output were handled properly.
- 23 awkward shapes of a million messages each took under 3 s. Five million mixed messages gave the same output at 1 and 4 threads, and the same list when given twice with `--copies`. A paragraph of 4.4 GB was handled.

### For the owner to decide
Each of these follows README.md or NOTES.md, but could hurt a user. In the inputs, `\n` is a line feed.

1. **`--copies` can take an answer away from its question.** `message q1\ntext Renew?\nmessage q2\ntext Shred?\nmessage y1\nreferences q1\nsent Ada 9:00\ntext Yes\nmessage y2\nreferences q2\nsent Ada 9:00\ntext Yes\n` puts `y2` under `q1` and skips it, so "Shred?" looks unanswered, with no warning. The same happens to two answers from different senders that share an identifier. README.md warns only of shared identifiers. Should copies that name different parents be kept apart, or marked?
2. **A quote that's rearranged still covers.** `message a\ntext Approve:\ntext Lease\ntext Reject:\ntext Loan\nmessage b\nreferences a\n> Approve:\n> Loan\n> Reject:\n> Lease\n` skips `a`, so the reader sees only the opposite of what it said. Should order matter?
3. **`--copies --most-first` doesn't always count what the trees show,** though the ticket says to. `message a\ntext A\nmessage b\ntext B\nmessage b\ntext B\n` shows one message covered by `b` and none by `a`, yet lists `a`, `b`. Adding the unrelated `message c\ntext C\n` gives `b`, `a`, `c`. So the order in which mailboxes are joined can change the top of the list. This is the open question in NOTES.md.
4. **Nested quotes with spaces aren't recognized.** `> > Offer` is read as the paragraph `> Offer`. So in `message a\ntext Offer\nmessage b\nreferences a\ntext No\n> Offer\nmessage c\nreferences b\ntext Why\n> No\n> > Offer\n`, both `b` and `c` are listed, where `>> Offer` leaves only `c`. No text is missed, but mail that's quoted this way gets a longer list, with no warning.
5. **A message that has lost its references splits its conversation,** even if a later one gives the link. `message a\ntext Offer\nmessage b\ntext No\n> Offer\nmessage c\nreferences a b\ntext Why\n> No\n>> Offer\n` gives two conversations, and lists `a` as well as `c`.

The owner has already accepted these limits, which were seen again:
- A cut between lines can't be seen. So a run that met a file just as it was emptied for rewriting usually said "0 messages", and exited with 0.
- Contrived mixes are slow: 160,000 that each have about half of 60 paragraphs took 5 s.

Crafted hash collisions, and an edit that puts a file's time back, weren't tried.

## 2027-01-08, at 66ccf19
**No bug was found.** This review looked where the one above didn't.

### What was tried
- **Streams.** Non-blocking pipes, a socket, a terminal, `/dev/stdin`, and stopping and resuming the program throughout a run all gave the right output. A reset socket, closed or wrong-way streams and a file size limit gave exit code 2 or 3. An interrupt never made part of a pipe pass for a whole case.
- **Files.** One that kept growing or changing during a run, and names that start with a dash or aren't UTF-8. Line numbers past 2³² were right from a file and a pipe.
- **Options.** Thread counts from -1 to past 2⁶³, one core, a small stack, valgrind's emulated processor, and `make-up` with tiny counts and extreme seeds.
- **Cases.** Shortened and malformed references, mailboxes joined with `cat`, Unicode line breaks, shared footers and crafted hash collisions.

### For the owner to decide
Each of these follows README.md or NOTES.md, but could hurt a user. They're numbered on from those above.

6. **A shared footer turns README.md's million alerts from seconds into minutes.** This is the slow kind of case that the owner accepted, but it's less contrived, and README.md's times don't prepare a user for it. The script below takes a count of alerts, and of footer paragraphs that they all share.

       import random, sys
       count, footer = map(int, sys.argv[1:])
       r = random.Random(1)
       for _ in range(count):
           print(f"message a\ntext host {r.randrange(200)}\ntext check {r.randrange(50)}\ntext load {r.randrange(100)}")
           print(r.choice(["", "text Banner\n"]) + "".join(f"text footer {k}\n" for k in range(footer)))

   With `rebuild --copies --show list`, a million took 5 s with no footer, 25 s with 10 paragraphs, 64 s with 20 and **147 s with 30**. Each listed 632,251 messages. It isn't the size: those 30 joined into one paragraph took 5 s. It needn't be copies either: a chain of 20,000 replies that each have about half of 60 paragraphs took 0.2 s, and 28 s with a footer of 64. Should these be quick, or should README.md warn of them?
7. **Shortened references can split a conversation, though no messages disagree.** `message a\ntext Offer\nmessage b\nreferences x y\ntext No\nmessage c\nreferences a x y\ntext Yes\n> Offer\n` gives two conversations and lists `a`. With `c` before `b`, it gives one and skips `a`. NOTES.md has this rule, but README.md's "Missing parents" suggests that `c` would link `x` to `a`. Likewise with `--copies`, a first copy's `references x` hides a later one's `references a x`. Should the longer line fill in what the shorter one lacks?
8. **A reply that names itself last loses its real parent.** `message a\ntext Offer\nmessage b\nreferences a b\ntext Yes\n> Offer\n` gives two conversations, with a note of a cut loop. From a mailer that always adds its own identifier, no message would be joined to another. Should it fall back on the reference before?
9. **A second person's same words hide the first person's.** `message a\nsent Ada\ntext I approve\nmessage b\nreferences a\nsent Bo\ntext I approve\n` skips `a`, though `b` doesn't quote it, so the reader never sees that Ada approved. NOTES.md's two people who answer "Agreed" both stay only if neither's message is below the other's. Should a reply cover only what it quotes?
10. **Joining mailboxes can hide a message.** `rebuild` takes one file, so they have to be joined. `message a\ntext Offer` is refused alone, as cut short. With `message b\ntext Secret\n` after it, it's accepted, and `b` becomes part of `a`, with no row and no warning. Should `rebuild` take several files, and check each one's end?
11. **One crafted email can stall a run.** README.md's 40,000 colliding identifiers did take 11 s, and 80,000 took 35 s. They needn't be separate messages, so one outside sender is enough. A 2 MB reply with 80,000 colliding paragraphs that doesn't quote its parent took 11 s, and the time grows with the square. Each paragraph was the bytes `b9 e5 e4 1c 6d 47 58 bf` and an eight-digit number. Should the hash be keyed?

An edit during a run that kept the file's size and put its time back gave a mix of both versions, with exit code 0, as README.md warns. The same edit without putting the time back gave just the new version.
