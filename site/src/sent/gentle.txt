#maze...5.10.eseennenenenenennnwnwwwwsswnnwwwwswssseseseseseseee.1.1.gentle
╶─┐ ╷ ╶─┬─┐ ┌───────────╴ ┌─╴ ╷
┌─┴─┴─┬─╂─┿─╂─┐ ┌─┬─────┐ └─┐ │
├─╴ ┌─┘ │ └─┘ │ │ └───┐ └─┐ │ │
└─╴ │ ╷ ├───┐ └─┘ ┌─┐ ├─┐ ├─┘ │
┌─┐ │ │ ├─╴ │ ┌─┐ │ │ │ ╵ │ ┌─┘
│ │ └─┤ │ ┌─┘ │ │ │ │ ╵ ┌─┴─┘ ╷
│ ├───┴─┤ ╵ ┌─┤ │ │ ╵ ┌─┴───┬─┤
│ │ ┌───┴─┐ │ │ └─┘ ┌─┘ ┌───┘ │
│ │ └───┐ └─┤ └─╴ ┌─┘ ╶─┿───┬─┘
│ │ ┌─┐ ╵ ╷ └─┐ ┌─┘ ╶───┘ ┌─┘ ╷
│ ╵ │ └───●─┐ └─┿───★ ╶─┬─┘ ┌─┤
└─╴ ╵ ╶───┘ └───┘ ╶─────┴───┘ ╵
