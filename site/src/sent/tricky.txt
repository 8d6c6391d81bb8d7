#maze...14.11.nnnnnnwnnwnwnwwwwswsswsssesseeeseeeeeeeeeeeeeneeennennnwnnwwnwwwswwssswsssssssssssssessseeseeeneennennnwnnwwwnwwwwwwwwwwwwwswwwsswsssesseeseeenenennennn.0.1.tricky
┌─┬─┬─┐ ┌───┬───╴ ╷ ╶───┐ ┌─────────┬─────────────┐ ┌─────────┐
│ │ │ └─╂─┐ │ ┌───┿───┐ └─┤ ┌─╴ ╶─┐ └───┬─────┐ ╶─┘ │ ┌─────┐ │
╵ │ └─╴ │ │ ├─┘ ╶─┤ ┌─┴─┐ └─┘ ╷ ╶─┤ ┌───┘ ┌───┼───┐ │ │ ┌───┘ │
╶─┘ ┌───┤ └─┤ ┌─┐ │ ├─╴ └─┐ ╷ │ ┌─┘ │ ┌───┘ ┌─┘ ┌─┿─┘ │ ╵ ┌───┘
╷ ╷ ├─╴ │ ┌─┘ │ │ │ │ ┌─┐ │ └─┴─┿───┿─┘ ╶───┘ ┌─┘ └─┐ └───╂───┐
│ └─┤ ┌─┘ │ ┌─┘ │ │ │ ╵ │ └─┐ ┌─┘ ┌─┴─────────┿───┐ ├─┐ ╶─┘ ┌─┘
└─┐ ╵ │ ╶─╂─┘ ┌─┘ │ └─┐ ├─┐ ├─╂─┐ │ ┌─────┬─┐ ├───┘ │ └─────┘ ╷
┌─┿─╴ └─┐ └─┐ └───┴─┐ │ ╵ │ │ └─┘ │ │ ┌───┘ │ │ ╷ ┌─┤ ┌─────┐ │
│ ├───┐ └───┿─────╴ │ └─┐ │ ├───┐ │ │ │ ╶─┐ └─╂─┘ │ └─┘ ╶─┐ │ │
│ └─┐ ├─────┴─────┐ └─┐ │ │ │ ╶─┘ │ │ └───┘ ┌─┿───┴─────┐ └─┘ │
└───┘ ╵ ┌─╴ ╶─┬───┴───┴─┿─╂─┿─────╂─┿───────┘ │ ┌─────┐ └─┬─┐ │
┌───┬─┬─╂─────┴─╴ ┌─────┘ │ ● ┌─┐ │ └─┬───┐ ╶─┘ │ ┌───┿─┐ ╵ │ │
╵ ╶─┘ ╵ │ ┌───╴ ╷ └─────╴ ├─╴ │ ╵ │ ┌─┼─╴ └─────┿─┘ ╷ │ │ ┌─┿─┘
┌─┬─────╂─┿─────┘ ┌─────┬─┴───┴───┿─╂─┴─────┬─┐ └───┤ ╵ │ │ └─┐
│ │ ╷ ┌─┿─┘ ┌─┬───┘ ┌─┐ └─┬───╴ ┌─╂─┘ ┌───┐ └─╂───┐ └───┘ ├─┐ ╵
│ │ │ │ ├─╴ │ └─┐ ┌─┘ │ ╶─┤ ★ ┌─┘ │ ┌─┿───┘ ╷ └───┿─────┬─┤ │ ╷
│ └─┘ │ │ ┌─┘ ╷ └─╂─┐ └─┐ │ │ └─╴ │ ╵ │ ┌───┿───┐ └─┐ ╶─┿─┘ ╵ │
└───┐ ├─╂─┤ ┌─┤ ┌─┘ └───┘ └─╂───┐ ├───┤ └─┐ │ ┌─┴─┐ │ ┌─┘ ┌─┐ │
╶─┐ │ │ │ │ ╵ │ ╵ ┌─┬───┐ ┌─┘ ╷ │ └─┐ └─╴ ╵ │ │ ┌─┤ │ │ ╷ │ │ │
┌─┿─┘ │ │ └─┐ ├─┐ ╵ │ ┌─┘ │ ┌─┤ │ ╷ │ ┌─────┘ │ │ ├─┘ │ │ │ └─┤
│ └─┬─┘ └─┬─┤ │ │ ╶─┿─┘ ┌─┴─┘ │ │ │ │ │ ╶─┐ ┌─┘ ╵ │ ╷ └─┤ └─┐ │
│ ┌─╂───┐ │ └─┿─┼───┘ ┌─┴───┐ │ ╵ │ └─┿─┐ │ ╵ ┌───┘ │ ╷ └─┐ ╵ │
└─┘ │ ╷ │ └─╴ │ └─────┘ ╶───┘ ├─┐ └─┐ │ └─┴───┼───┬─┿─┴─┬─╂───┘
╶───┴─┘ └─────┘ ╶─────────────┘ └───┘ └───────┘ ╶─┘ └───┘ └───╴
