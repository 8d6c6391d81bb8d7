#maze...2.6.sssssssenenennneeneneneeneeeeeeesesesessswswswswwwwwwwwnwnwnwnwnnwnwnwnw.2.0.classic
┌───┬─╴ ┌─────────┐ ┌─────╴ ┌───────╴ ╶───┐ ┌─┐
│ ╷ │ ┌─┘ ╶───┐ ╷ │ └───────┼─────────────┘ │ │
│ └─┘ │ ┌─╴ ┌─┘ │ │ ╶─┬─╴ ┌─┼─────────┐ ╶─┐ │ │
├─┬───┘ └─┬─┘ ┌─┘ └─┐ └───┘ └─┬─────╴ └─┬─┘ │ ╵
│ │ ★─┐ ┌─┘ ┌─┘ ┌─╴ └─┬─────┬─┴─┬───┐ ╶─┴─┐ └─┐
│ ├─╴ ├─┤ ┌─┤ ┌─┘ ┌───┘ ┌───┴─╴ │ ╷ └─┐ ╶─┴───┘
│ ╵ ● │ └─┤ └─┘ ┌─┘ ╷ ┌─┘ ┌───╴ │ └─┐ └─┐ ╶─┬─┐
└─┐ │ └─┐ └─┐ ┌─┘ ╶─┼─┴─╴ └─────┘ ┌─┼─┐ └─┐ │ │
╶─┘ │ ╷ │ ┌─┿─┘ ╷ ╶─┘ ┌───┐ ┌─╴ ╶─┘ │ │ ╶─┤ │ │
┌─┐ │ └─┤ │ └─┐ └─┐ ┌─┘ ┌─┴─┘ ╶─────┤ └─╴ │ │ │
│ ╵ │ ┌─┘ │ ╷ └─┐ └─┘ ┌─┤ ┌───────┐ └───┬─┘ │ │
└─┐ │ ╵ ┌─┘ └─┐ ├─┐ ┌─┘ ╵ │ ┌───┐ └───┬─┴─┐ │ │
╷ │ │ ┌─┴─┬─┐ │ │ └─┤ ╶───┴─┘ ╶─┴─╴ ┌─┘ ╶─┤ │ ╵
├─┘ └─┘ ╷ │ │ └─┼─╴ └───────┬───────┤ ┌─┐ │ └─┐
├───╴ ┌─┘ │ └─┐ │ ┌─┐ ┌─╴ ┌─┼─────┐ │ │ │ ├─╴ │
│ ┌───┘ ┌─┘ ╶─┤ │ ╵ │ └─┬─┘ ╵ ╶─┐ ╵ │ │ └─┼─┐ │
│ └─────┴─╴ ┌─┤ └─┐ └───┼───┐ ╶─┴─┐ │ └─┐ │ └─┘
└───────────┘ └─╴ └───╴ └─╴ └───╴ └─┘ ╶─┘ └───╴
