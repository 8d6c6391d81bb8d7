   ╭╮     ╭─────╮   ╭──────╮  ╭───╮     ╭──────╮  ╭──────╮  ╭──────╮  ╭╮    ╭╮  ╭──────╮        ╭╮  ╭╮   ╭─╮  ╭╮
  ╭╯╰╮    │     ╰╮  │╭────╮│  │   ╰╮    │╭─────╯  │╭─────╯  │╭────╮│  ││    ││  ╰──╮╭──╯        ││  ││  ╭╯ │  ││
 ╭╯  ╰╮   │      │  ││    ╰╯  │    ╰╮   ││        ││        ││    ╰╯  ││    ││     ││           ││  ││ ╭╯ ╭╯  ││
╭╯    ╰╮  │      │  ││        │     ╰╮  ││        ││        ││        ││    ││     ││           ││  ││╭╯ ╭╯   ││
│      │  │     ╭╯  ││        │      │  ││        │╰────╮   ││        ││    ││     ││           ││  │╰╯ ╭╯    ││
│      │  │╭────╯   ││        │      │  │╰────╮   │╭────╯   ││        │╰────╯│     ││           ││  │  ╭╯     ││
│╭────╮│  │╰────╮   ││        │      │  │╭────╯   ││        ││ ╭───╮  │╭────╮│     ││           ││  │  ╰╮     ││
││    ││  │     ╰╮  ││        │      │  ││        ││        ││ ╰──╮│  ││    ││     ││     ╭╮    ││  │   ╰╮    ││
││    ││  │      │  ││        │     ╭╯  ││        ││        ││    ││  ││    ││     ││     ││    ││  │╭─╮ ╰╮   ││
││    ││  │      │  ││    ╭╮  │    ╭╯   ││        ││        ││    ││  ││    ││     ││     ││    ││  ││ ╰╮ ╰╮  ││
││    ││  │     ╭╯  │╰────╯│  │   ╭╯    │╰─────╮  ││        │╰────╯│  ││    ││  ╭──╯╰──╮  │╰────╯│  ││  ╰╮ │  │╰─────╮
╰╯    ╰╯  ╰─────╯   ╰──────╯  ╰───╯     ╰──────╯  ╰╯        ╰──────╯  ╰╯    ╰╯  ╰──────╯  ╰──────╯  ╰╯   ╰─╯  ╰──────╯

╭╮    ╭╮  ╭╮    ╭╮   ╭────╮   ╭─────╮    ╭────╮   ╭─────╮    ╭─────╮  ╭──────╮  ╭╮    ╭╮  ╭╮    ╭╮  ╭╮    ╭╮  ╭╮    ╭╮
││    ││  │╰╮   ││  ╭╯    ╰╮  │     ╰╮  ╭╯    ╰╮  │     ╰╮  ╭╯╭────╯  ╰──╮╭──╯  ││    ││  ││    ││  ││    ││  │╰╮  ╭╯│
│╰╮  ╭╯│  │ ╰╮  ││  │      │  │      │  │      │  │      │  │╭╯          ││     ││    ││  ││    ││  ││    ││  │ │  │ │
│ ╰╮╭╯ │  │  │  ││  │      │  │      │  │      │  │      │  ││           ││     ││    ││  │╰╮  ╭╯│  ││ ╭╮ ││  ╰╮╰╮╭╯╭╯
│  ╰╯  │  │  ╰╮ ││  │      │  │      │  │      │  │     ╭╯  ││           ││     ││    ││  │ │  │ │  ││ ││ ││   ╰╮╰╯╭╯
│╭╮  ╭╮│  │   ╰─╯│  │      │  │     ╭╯  │  ╭╮  │  │   ╭─╯   │╰─────╮     ││     ││    ││  │ │  │ │  ││╭╯╰╮││    │  │
││╰╮╭╯││  │╭─╮   │  │      │  │╭────╯   │  ││  │  │╭─╮╰╮    ╰─────╮│     ││     ││    ││  ╰╮│  │╭╯  │╰╯  ╰╯│    │  │
││ ││ ││  ││ ╰╮  │  │      │  ││        │  ││  │  ││ ╰╮╰╮         ││     ││     ││    ││   │╰╮╭╯│   │  ╭╮  │   ╭╯╭╮╰╮
││ ╰╯ ││  ││  │  │  │      │  ││        ╰──╯│╭─╯  ││  ╰╮╰╮        ││     ││     ││    ││   │ ││ │   │ ╭╯╰╮ │  ╭╯╭╯╰╮╰╮
││    ││  ││  ╰╮ │  │      │  ││            ││    ││   ╰╮│       ╭╯│     ││     ││    ││   ╰╮╰╯╭╯   │╭╯  ╰╮│  │ │  │ │
││    ││  ││   ╰╮│  ╰╮    ╭╯  ││            │╰─╮  ││    ││  ╭────╯╭╯     ││     │╰────╯│    │  │    ││    ││  │╭╯  ╰╮│
╰╯    ╰╯  ╰╯    ╰╯   ╰────╯   ╰╯            ╰──╯  ╰╯    ╰╯  ╰─────╯      ╰╯     ╰──────╯    ╰──╯    ╰╯    ╰╯  ╰╯    ╰╯

╭╮    ╭╮  ╭──────╮  ╭──────╮     ╭╮     ╭──────╮  ╭──────╮  ╭╮    ╭╮  ╭──────╮  ╭──────╮  ╭──────╮  ╭──────╮  ╭──────╮
││    ││  ╰────╮ │  │      │    ╭╯│     ╰─────╮│  ╰─────╮│  ││    ││  │╭─────╯  │╭─────╯  ╰────╮ │  │      │  │╭────╮│
│╰╮  ╭╯│       │ │  │      │   ╭╯ │           ││        ││  ││    ││  ││        ││             │ │  │      │  ││    ││
│ ╰╮╭╯ │      ╭╯ │  │      │  ╭╯  │           ││        ││  ││    ││  ││        ││            ╭╯ │  │      │  ││    ││
│  ╰╯ ╭╯     ╭╯ ╭╯  │      │  ╰──╮│           ││        ││  ││    ││  ││        ││            │  │  │      │  ││    ││
╰─╮  ╭╯     ╭╯ ╭╯   │      │     ││     ╭─────╯│    ╭───╯│  ││    ││  │╰─────╮  │╰─╮╭──╮     ╭╯ ╭╯  ╰──╮╭──╯  │╰───╮││
  ╰╮╭╯     ╭╯ ╭╯    │      │     ││     │╭─────╯    ╰───╮│  │╰────╯│  ╰─────╮│  │╭─╯╰─╮│    ╭╯ ╭╯   ╭──╯╰──╮  ╰────╯││
   ││     ╭╯ ╭╯     │      │     ││     ││              ││  ╰─────╮│        ││  ││    ││    │  │    │      │        ││
   ││     │ ╭╯      │      │     ││     ││              ││        ││        ││  ││    ││    │ ╭╯    │      │        ││
   ││     │ │       │      │     ││     ││              ││        ││        ││  ││    ││    │╭╯     │      │        ││
   ││     │ ╰────╮  │      │  ╭──╯╰──╮  │╰─────╮  ╭─────╯│        ││  ╭─────╯│  │╰────╯│    ││      │      │  ╭─────╯│
   ╰╯     ╰──────╯  ╰──────╯  ╰──────╯  ╰──────╯  ╰──────╯        ╰╯  ╰──────╯  ╰──────╯    ╰╯      ╰──────╯  ╰──────╯

