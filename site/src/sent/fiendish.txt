#maze...11.27.nnnennnennneennnnnnennnennnennennessesssessessssessssseesssesssesswnwwnwnwwnwnwwwnnwnwnwwnwnwwnwnwwnwnwneeeeeeeeeeeeeeeeeeeeeeeeeeeswswswwswswswwswwsswwswwsswwswswwsw.4294967295.1.fiendish
╶───┬───┐ ┌─────────────────────┐ ┌───╴ ┌─┐ ╷ ┌───────┬─────┐ ┌─┐ ╷ ┌─┐ ╶─┬───┐
┌─┐ └─┐ │ │ ┌───────┐ ╷ ┌───────┘ │ ┌───┘ ├─┘ │ ┌───╴ ├─┬─╴ │ ╵ │ └─┘ ├───┘ ╷ │
│ └─┐ ╵ │ │ └─┬───╴ └─┘ └─┐ ╶─┐ ┌─╂─┘ ┌─┐ └─┐ │ │ ┌─┐ ╵ └─┐ └───┤ ╶───┘ ╷ ┌─┘ │
│ ╷ └─┐ │ ├─╴ └───┐ ╶─────┴─┐ │ ╵ ├─╴ │ │ ╷ │ ├─┘ │ ├─┐ ╶─┤ ╶─┐ │ ┌─────┼─┘ ╶─┤
│ │ ┌─╂─┘ │ ┌───╴ └─┐ ┌───╴ └─┘ ┌─┘ ┌─┘ ├─┼─┘ ├─╴ │ ╵ └─┐ └─┐ └─┘ │ ┌───┘ ┌───┘
└─┼─┘ └─┐ │ └─┬─┐ ╷ └─┤ ┌───┬───╂───╂─┐ └─┿─┐ ├─┐ │ ┌─┐ │ ╶─┤ ┌───┘ │ ┌───┘ ┌─┐
╶─╂─┐ ┌─┘ │ ╶─┘ └─┴─┐ └─┿─┐ ╵ ┌─┴─┬─┘ │ ┌─┤ └─┘ ╵ │ │ │ └─┐ └─╂─┐ ╶─┘ │ ┌─┐ │ │
┌─┘ └─┿─┐ └───────┐ └───┘ └─┐ └─╴ │ ┌─┿─┘ └─┐ ┌───┤ ╵ ├─╴ └─┐ └─┘ ┌───┘ │ │ ╵ │
├───╴ │ ├───┬─┐ ┌─┘ ╷ ╶─┬─┐ └─────╂─┘ └─┐ ┌─┿─┘ ┌─┘ ┌─┼───╴ └─────┘ ┌─┐ └─╂───┘
│ ┌───┘ │ ╶─┘ └─┴───┼─╴ │ └───╴ ┌─┘ ┌───╂─┘ └─┐ ╵ ┌─┘ └─────────────╂─┼─┐ │ ┌─┐
│ └───╴ └─┐ ┌───────┴───┿───┬─┬─┿───┴───┴─────╂───┴───────┬─┬─────┐ │ ╵ │ │ │ │
└─────────┿─┴─┐ ╶─┬───┐ └─┐ │ └─╂─╴ ┌─┐ ╷ ╶─┐ │ ┌───────┐ └─╂─╴ ┌─┘ └─┐ ╵ │ │ │
┌───────╴ │ ┌─┼─┐ └─╴ ├───┘ │ ┌─┘ ┌─┤ └─┴───┤ │ └───┬─┐ └───┘ ┌─┘ ┌─┐ └─┐ │ │ │
│ ┌───╴ ┌─┘ │ │ └─┬─┐ └─────┘ │ ┌─┘ │ ┌───┐ │ ├─┐ ╷ │ ├─╴ ┌─┬─┘ ╶─┘ └─┐ └─┤ │ │
└─╂─────┘ ┌─┘ │ ┌─┘ └─┬─────┐ │ │ ╶─┘ │ ╷ │ ╵ │ │ └─┘ ╵ ┌─┘ └─┐ ┌─────┴─╴ │ │ │
╷ └─────┬─┿───┘ │ ╶─┐ └───┐ ╵ ├─┘ ╷ ┌─┘ ├─┘ ┌─┤ ├───┐ ┌─┘ ┌───┿─┘ ┌───┐ ┌─┘ │ ╵
│ ┌─┬───┘ │ ╷ ┌─┴─╴ └─┐ ╷ └─┐ │ ╶─┤ └─╴ │ ╷ │ ╵ │ ┌─┿─┘ ╷ │ ┌─┘ ┌─┘ ╷ │ ╵ ┌─┿─┐
└─┘ │ ┌───┘ └─┘ ┌───┐ │ └─┐ └─┿─┐ └─┬─┐ │ │ │ ┌─╂─┘ └─┬─┼─┘ │ ╷ └─┐ │ └───┘ │ │
┌───┘ │ ┌───╴ ┌─┘ ╷ │ └─┐ ├───┘ └─┐ ╵ └─┴─┴─┘ │ ├───┐ ╵ │ ┌─┴─┼─┐ │ │ ┌─┐ ┌─┘ │
└─╴ ╷ └─┘ ╶───┘ ┌─┴─╂─┐ ├─┿─┐ ┌─╴ └─┬───╴ ┌───┘ ╵ ┌─╂─┐ │ └─┐ │ └─┤ │ │ │ └─┬─┘
┌───┼───────┬─╴ │ ┌─┘ │ ╵ │ │ └─┬─┐ │ ┌───┘ ╷ ┌─┐ │ │ ╵ │ ╷ │ │ ╶─┴─┤ │ └─┐ └─╴
│ ┌─┘ ┌─────┴───┤ │ ┌─┘ ┌─┤ └─┬─┘ ╵ └─┿───┐ └─┤ └─┘ └─┐ │ ├─┘ └─┐ ╶─┤ └───┿───┐
│ ╵ ┌─┤ ┌─┐ ┌─┐ └─┴─┿─┐ │ └─┐ ├───┬───┘ ┌─┴─┐ └─────┐ │ │ └─────┿─╴ └───╴ └─┐ │
│ ┌─┘ ╵ │ ╵ │ │ ┌───┘ │ │ ┌─┘ ╵ ┌─┘ ┌─┬─┘ ╷ └───┐ ┌─┘ │ └───────╂─────────┐ │ │
│ └─┬───┘ ┌─┘ │ │ ┌─┐ ├─┘ ╵ ┌───┘ ╶─┘ └─╴ ├─┬───┴─┤ ╷ └─┐ ╷ ┌─┐ └───┐ ┌─╴ │ │ ╵
│ ╷ │ ┌───┘ ┌─┿─┘ │ │ ├─┐ ★─┘ ┌─╴ ┌───┐ ┌─┘ │ ┌─┬─┴─┴─┐ │ └─┘ └─┐ ╷ │ └───┘ └─┐
│ ├─┿─┘ ┌───┘ │ ╷ │ │ │ └─┐ ┌─┴───┘ ┌─╂─┘ ╷ │ │ │ ┌─╴ └─┼─┬─┬─┬─┘ │ │ ┌─╴ ┌───┘
│ │ └─╴ │ ┌───┘ └─┿─┤ ●───┿─┴───╴ ┌─┤ ├─╴ └─┘ │ └─┘ ┌─╴ │ ╵ │ ├───┤ └─┴───┘ ┌─╴
│ └─────┘ ╵ ╶─────┘ └───┐ └─┐ ┌─┬─┘ │ └───╴ ┌─┘ ┌───┘ ┌─┘ ┌─┘ │ ╷ └───┐ ┌───┿─┐
└─────────────────────╴ └───┘ ╵ └─╴ └─────╴ └───┘ ╶───┘ ╶─┘ ╶─┘ └─────┴─┘ ╶─┴─┘
