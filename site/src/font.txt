   ╭╮     ╭─────╮   ╭──────╮  ╭───╮     ╭──────╮  ╭──────╮  ╭──────╮  ╭╮    ╭╮  ╭──────╮        ╭╮  ╭╮   ╭─╮  ╭╮
  ╭╯╰╮    │     ╰╮  │╭────╮│  │   ╰╮    │╭─────╯  │╭─────╯  │╭────╮│  ││    ││  ╰──╮╭──╯        ││  ││  ╭╯ │  ││
 ╭╯  ╰╮   │      │  ││    ╰╯  │    ╰╮   ││        ││        ││    ╰╯  ││    ││     ││           ││  ││ ╭╯ ╭╯  ││
╭╯    ╰╮  │      │  ││        │     ╰╮  ││        ││        ││        ││    ││     ││           ││  ││╭╯ ╭╯   ││
│      │  │     ╭╯  ││        │      │  ││        │╰────╮   ││        ││    ││     ││           ││  │╰╯ ╭╯    ││
│      │  │╭────╯   ││        │      │  │╰────╮   │╭────╯   ││        │╰────╯│     ││           ││  │  ╭╯     ││
│╭────╮│  │╰────╮   ││        │      │  │╭────╯   ││        ││ ╭───╮  │╭────╮│     ││           ││  │  ╰╮     ││
││    ││  │     ╰╮  ││        │      │  ││        ││        ││ ╰──╮│  ││    ││     ││     ╭╮    ││  │   ╰╮    ││
││    ││  │      │  ││        │     ╭╯  ││        ││        ││    ││  ││    ││     ││     ││    ││  │╭─╮ ╰╮   ││
││    ││  │      │  ││    ╭╮  │    ╭╯   ││        ││        ││    ││  ││    ││     ││     ││    ││  ││ ╰╮ ╰╮  ││
││    ││  │     ╭╯  │╰────╯│  │   ╭╯    │╰─────╮  ││        │╰────╯│  ││    ││  ╭──╯╰──╮  │╰────╯│  ││  ╰╮ │  │╰─────╮
╰╯    ╰╯  ╰─────╯   ╰──────╯  ╰───╯     ╰──────╯  ╰╯        ╰──────╯  ╰╯    ╰╯  ╰──────╯  ╰──────╯  ╰╯   ╰─╯  ╰──────╯

╭╮    ╭╮  ╭╮    ╭╮   ╭────╮   ╭─────╮    ╭────╮   ╭─────╮    ╭─────╮  ╭──────╮  ╭╮    ╭╮  ╭╮    ╭╮  ╭╮    ╭╮  ╭╮    ╭╮
││    ││  │╰╮   ││  ╭╯    ╰╮  │     ╰╮  ╭╯    ╰╮  │     ╰╮  ╭╯╭────╯  ╰──╮╭──╯  ││    ││  ││    ││  ││    ││  │╰╮  ╭╯│
│╰╮  ╭╯│  │ ╰╮  ││  │      │  │      │  │      │  │      │  │╭╯          ││     ││    ││  ││    ││  ││    ││  │ │  │ │
│ ╰╮╭╯ │  │  │  ││  │      │  │      │  │      │  │      │  ││           ││     ││    ││  ││    ││  ││ ╭╮ ││  ╰╮╰╮╭╯╭╯
│  ╰╯  │  │  ╰╮ ││  │      │  │      │  │      │  │     ╭╯  ││           ││     ││    ││  ││    ││  ││ ││ ││   ╰╮╰╯╭╯
│╭╮  ╭╮│  │   ╰─╯│  │      │  │     ╭╯  │  ╭╮  │  │   ╭─╯   │╰─────╮     ││     ││    ││  │╰╮  ╭╯│  ││╭╯╰╮││    │  │
││╰╮╭╯││  │╭─╮   │  │      │  │╭────╯   │  ││  │  │╭─╮╰╮    ╰─────╮│     ││     ││    ││  ╰╮│  │╭╯  │╰╯  ╰╯│    │  │
││ ││ ││  ││ ╰╮  │  │      │  ││        │  ││  │  ││ ╰╮╰╮         ││     ││     ││    ││   ││  ││   │  ╭╮  │   ╭╯╭╮╰╮
││ ╰╯ ││  ││  │  │  │      │  ││        ╰──╯│╭─╯  ││  ╰╮╰╮        ││     ││     ││    ││   │╰╮╭╯│   │ ╭╯╰╮ │  ╭╯╭╯╰╮╰╮
││    ││  ││  ╰╮ │  │      │  ││            ││    ││   ╰╮│       ╭╯│     ││     ││    ││   ╰╮││╭╯   │╭╯  ╰╮│  │ │  │ │
││    ││  ││   ╰╮│  ╰╮    ╭╯  ││            │╰─╮  ││    ││  ╭────╯╭╯     ││     │╰────╯│    │╰╯│    ││    ││  │╭╯  ╰╮│
╰╯    ╰╯  ╰╯    ╰╯   ╰────╯   ╰╯            ╰──╯  ╰╯    ╰╯  ╰─────╯      ╰╯     ╰──────╯    ╰──╯    ╰╯    ╰╯  ╰╯    ╰╯

╭╮    ╭╮  ╭──────╮  ╭──────╮     ╭╮     ╭──────╮  ╭──────╮  ╭╮    ╭╮  ╭──────╮  ╭──────╮  ╭──────╮  ╭──────╮  ╭──────╮
││    ││  ╰────╮ │  │      │    ╭╯│     ╰─────╮│  ╰─────╮│  ││    ││  │╭─────╯  │╭─────╯  ╰────╮ │  │      │  │╭────╮│
│╰╮  ╭╯│       │ │  │      │   ╭╯ │           ││        ││  ││    ││  ││        ││             │ │  │      │  ││    ││
│ ╰╮╭╯ │      ╭╯ │  │      │  ╭╯  │           ││        ││  ││    ││  ││        ││            ╭╯ │  │      │  ││    ││
│  ╰╯ ╭╯     ╭╯ ╭╯  │      │  ╰──╮│           ││        ││  ││    ││  ││        ││            │  │  │      │  ││    ││
╰─╮  ╭╯     ╭╯ ╭╯   │      │     ││     ╭─────╯│    ╭───╯│  ││    ││  │╰─────╮  │╰─╮╭──╮     ╭╯ ╭╯  ╰──╮╭──╯  │╰───╮││
  ╰╮╭╯     ╭╯ ╭╯    │      │     ││     │╭─────╯    ╰───╮│  │╰────╯│  ╰─────╮│  │╭─╯╰─╮│    ╭╯ ╭╯   ╭──╯╰──╮  ╰────╯││
   ││     ╭╯ ╭╯     │      │     ││     ││              ││  ╰─────╮│        ││  ││    ││    │  │    │      │        ││
   ││     │ ╭╯      │      │     ││     ││              ││        ││        ││  ││    ││    │ ╭╯    │      │        ││
   ││     │ │       │      │     ││     ││              ││        ││        ││  ││    ││    │╭╯     │      │        ││
   ││     │ ╰────╮  │      │  ╭──╯╰──╮  │╰─────╮  ╭─────╯│        ││  ╭─────╯│  │╰────╯│    ││      │      │  ╭─────╯│
   ╰╯     ╰──────╯  ╰──────╯  ╰──────╯  ╰──────╯  ╰──────╯        ╰╯  ╰──────╯  ╰──────╯    ╰╯      ╰──────╯  ╰──────╯

