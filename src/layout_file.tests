import server/scenarios { CommandResult, run_command }
import ./main { refused, with_tool }

test "reads every kind of line, in any order" {
  layout = parse("""
    at 2s restart desk  # Comments are ignored.
    link desk amp
    device desk id 18446744073709551615 rank 1
    device amp id 4 rank 2

    at 1500ms crash desk
    loss 12.5%
    at 2s cut amp desk
    at 3s mend desk amp
    at 4s split amp
    at 5s heal
    at 6s repeat 100%
    at 7s delay 0ms 1s
    at 8s late 50% 1m
    at 8s rank desk -3
    interval 50ms
    lifetime 2s
    end 8s
    """)
  link = Link { low: 0, high: 1 }
  expect layout.members.map(member => (member.name, member.rank)) == [("amp", 2), ("desk", 1)]
  expect layout.links == Set.of([link])
  expect layout.interval == 50 and layout.lifetime == 2000 and layout.end == 8000
  expect layout.events == [
    Event { at: 0, change: :loss(0.125), words: "loss 12.5%" },
    Event { at: 1500, change: :crash(1), words: "crash desk" },
    Event { at: 2000, change: :restart(1), words: "restart desk" },
    Event { at: 2000, change: :cut(link), words: "cut amp desk" },
    Event { at: 3000, change: :mend(link), words: "mend desk amp" },
    Event { at: 4000, change: :split(Set.of([0])), words: "split amp" },
    Event { at: 5000, change: :heal, words: "heal" },
    Event { at: 6000, change: :repeat(1.0), words: "repeat 100%" },
    Event { at: 7000, change: :delay(Delay { least: 0, most: 1000 }), words: "delay 0ms 1s" },
    Event { at: 8000, change: :late(Lateness { chance: 0.5, most: 60_000 }), words: "late 50% 1m" },
    Event { at: 8000, change: :rank(1, -3), words: "rank desk -3" },
  ]
}

test "reads a file that was saved on Windows" {
  expect parse("\u{feff}device a id 1 rank 1\r\n\tdevice b id 2 rank 1\r\n").members.size == 2
}

table Ending | text: Str {
  lf         | "\n"
  cr_lf      | "\r\n"
  cr         | "\r"
}

type Content = blank | comment | device | device_and_comment

test "a line ends at LF, CR LF or a lone CR, in any mix" (lines: List<(Content, Ending)>) {
  var mixed = "device first id 0 rank 1\n", plain = copy mixed
  for index, (content, ending) in lines {
    device = "device d{index} id {index + 1} rank 1"
    line = match content {
      :blank => ""
      :comment => "# A note."
      :device => device
      :device_and_comment => "{device} # A note."
    }

    // Without a space between them, these two endings would be one CR LF.
    gap = if mixed.ends_with("\r") and line == "" and ending == :lf { " " } else { "" }
    mixed.add("{gap}{line}{ending.text}")
    plain.add("{line}\n")
  }

  expect parse(mixed) == parse(plain)
  expect parse("{mixed}oops") fails Invalid { line: lines.size + 2, message: "unknown word 'oops'" }
}

test "a lone carriage return ends a comment, and counts as a line" with scenarios {
  expected = """
    2 devices and 1 link, with seed 1.
    Devices announce every 100ms, and an announcement lasts 220ms.

    At 0s: power on
      Settled after 157ms.
      device  reference  via  links
      b       b          -        0
      a       b          b        1

    Messages: 13 sent, 0 lost, 0 repeated, 0 late.
    Passed. The run ended at 660ms.

    """
  with_tool(() => {
    expect run_command("-", input: "device a id 1 rank 1 # x\rdevice b id 2 rank 0\rlink a b\r")
      == CommandResult { stdout: expected }
    expect run_command("-", input: "device a id 1 rank 1\r\n# a note\r\rlink a b\n")
      == refused("line 4: there's no device named 'b'")
  })
}

// What's wrong with `line`, as the sixth line of a layout that's otherwise sound.
fn complaint(line: Str) -> Text {
  start = "device a id 1 rank 1\ndevice b id 2 rank 1\ndevice c id 3 rank 1\nlink a b\nend 9s\n"
  _ = parse("{start}{line}") catch e {
    return if e.line == 6 { e.message } else { "with no line: {e.message}" }
  }

  "nothing"
}

test complaint {
  "device d"                  => "expected 'device NAME id NUMBER rank NUMBER'"
  "device a id 4 rank 1"      => "there's already a device named 'a'"
  "device d id 01 rank 1"     => "another device has the id 1"
  "device d id -4 rank 1"     => "'-4' isn't an id, such as 17"
  "device d id 4 rank good"   => "'good' isn't a rank, such as 1"
  "device \u{1b} id 4 rank 1" => "there's a control character"
  "link a"                    => "expected 'link NAME NAME'"
  "link a a"                  => "a link needs two different devices"
  "link b a"                  => "'b' and 'a' are already linked"
  "link a z"                  => "there's no device named 'z'"
  "cut a c"                   => "there's no link between 'a' and 'c'"
  "split"                     => "expected 'split NAME...'"
  "rank"                      => "expected 'rank NAME NUMBER'"
  "at 1s rank a 1 2"          => "expected 'rank NAME NUMBER'"
  "rank z 1"                  => "there's no device named 'z'"
  "rank a good"               => "'good' isn't a rank, such as 1"
  "explode a"                 => "unknown word 'explode'"
  "\u{a0}"                    => "unknown word '\u{a0}'"
  "at 1s"                     => "expected 'at TIME CHANGE'"
  "at 1s link a c"            => "'link' can't come after 'at'"
  "at soon heal"              => "'soon' isn't a time, such as 250ms or 2s"
  "at 9999999999999h heal"    => "'9999999999999h' isn't a time, such as 250ms or 2s"
  "at -1s heal"               => "'-1s' is negative"
  "at 1500us heal"            => "'1500us' isn't a whole number of milliseconds"
  "at 10s heal"               => "with no line: 'heal' comes after the end of the run"
  "interval 0s"               => "the time has to be at least 1ms"
  "lifetime"                  => "expected 'lifetime TIME'"
  "end 9s"                    => "'end' is set twice"
  "loss 5"                    => "'5' isn't a percentage from 0% to 100%"
  "loss 101%"                 => "'101%' isn't a percentage from 0% to 100%"
  "loss NaN%"                 => "'NaN%' isn't a percentage from 0% to 100%"
  "delay 2s 1s"               => "the least delay is more than the most"
}

test "a layout needs a device" {
  expect parse("# Nothing yet.\n") fails Invalid {
    line: none,
    message: "the layout has no devices",
  }
}
