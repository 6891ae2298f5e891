# Notes

## Open questions about the spec
- **Which listed message may cover another?** The spec compares "along each branch", so only a reply below a message can cover it. Two people who each answer "Agreed" both stay on the list, and so does a reply that only repeats an earlier message.
- **What if two messages have the same identifier?** The spec is silent. The input is refused, with both line numbers, since a reference or a line of the reading list could then mean either one.
- **When are two paragraphs the same?** Only when their bytes are, apart from the quote mark and blanks at either end. A looser match could hide an edited quote.

## Rules that must always hold
1. I never miss any text: a message leaves the reading list only if one listed message has all its paragraphs and attachments.
2. I don't reread: a message leaves the list whenever a reply below it has all of those.
3. Every message appears exactly once, in exactly one tree.
4. A message sits under the one that it replies to, or under a placeholder if that one is missing.
5. Circular references never hang the program or lose a message. Each loop loses one link, by a fixed rule.
6. The same input gives the same output, byte for byte, at any thread count.
7. Input that can't be understood is refused with its line number, and never skipped.
