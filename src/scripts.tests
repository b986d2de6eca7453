test "a #! line runs a shell directly or by env" {
  start = each(
    "#!",
    "#!/bin/",
    "#! \t/usr/bin/",
    "#!/usr/bin/env ",
    "#!/bin/env -S -u A B=1 /bin/",
    "#!env -S",
  )
  end = each("", " -e")
  expect runs_shell("{start}{each("sh", "bash", "dash")}{end}")
  expect not runs_shell("{start}{each("fish", "zsh", "bash5", "sh/perl", "python sh", "")}{end}")
}

expect not runs_shell(each("", "# /bin/sh", " #!/bin/sh", "#!/bin/env -S -u sh perl"))
