// Shows where the check differs from shell.stet. collected.tests has the lines that they agree on.
import ./shell

test "the check refuses some lines that a script would read as one call" {
  (line, problem) = each(
    (`t "$(case a in a) b "c|d";; esac)"`, Problem.shell_syntax),
    ("a[1|2]/t -v", Problem.shell_syntax),
    (`t ${a:-<(b }|c)}`, Problem.shell_syntax),
  )

  expect shell.split(line) is not none
  expect check(line) fails found and found == problem
}

test "the check passes some lines that a script can't read" {
  too_deep = "t {`${a:-`.repeat(5000)}{`}`.repeat(5000)}"
  line = each(`t "$(a #)"`, "a[/t -v", "t \"`'`\"", `t "${a:-'$('}"`, too_deep)
  expect check(line) succeeds
  expect shell.split(line) is none
}
