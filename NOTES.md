# Notes

## Open questions
- **Who may connect?** SPEC.md has no accounts, so anyone who can reach the port may use any topic.
  That includes subscribing with a version that keeps a topic's new publishers out.
- **Should events outlive a connection?** SPEC.md speaks only of connected clients, so nothing is
  saved or replayed. A subscriber that is away misses events, and its version holds nobody back.
- **Who gives way when a new subscriber can't read a connected publisher?** SPEC.md only says that
  publishers are refused. Here the newcomer is always the one that's refused.
- **Are lists, nulls or enums needed?** SPEC.md names none, so a field is a boolean, a text, a number
  or a record.

## Rules that must always hold
1. Every event that I'm handed fits the version that I declared.
2. A number reaches me as it was sent. It's never narrowed, rounded or wrapped.
3. No value is invented. Each one that I get is the publisher's value for that field, or my own
   default for a field that the publisher doesn't have.
4. A publisher that would break me while I'm connected is refused before it sends anything, and is
   told which fields are at fault. A pair that can work is never called incompatible.
5. An event is converted once for each reader version, however many of us share that version.
6. While I'm connected, I get each of my topic's events once and in order, with no gaps.
