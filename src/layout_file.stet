// Reads a layout from its text. README.md describes the format.
import time
import ./layout { Chance, Change, Delay, Event, Lateness, Layout, Link, Member, Period, Time }
import ./offers { Id }

pub data Invalid { line: Int?, message: Text }

data Line { number: Int, words: List<Str> }

fn Line.invalid(self, take message: Text) -> Invalid { Invalid { line: @number, message } }

table usage(keyword: Str) -> Str? {
  "device"   => "device NAME id NUMBER rank NUMBER"
  "link"     => "link NAME NAME"
  "interval" => "interval TIME"
  "lifetime" => "lifetime TIME"
  "end"      => "end TIME"
  "at"       => "at TIME CHANGE"
  "crash"    => "crash NAME"
  "restart"  => "restart NAME"
  "rank"     => "rank NAME NUMBER"
  "cut"      => "cut NAME NAME"
  "mend"     => "mend NAME NAME"
  "split"    => "split NAME..."
  "heal"     => "heal"
  "loss"     => "loss PERCENT"
  "repeat"   => "repeat PERCENT"
  "delay"    => "delay LEAST_TIME MOST_TIME"
  "late"     => "late PERCENT MOST_TIME"
  else       => none
}

fn Line.misused(self, keyword: Str) -> Invalid {
  form = usage(keyword) else return @invalid("unknown word '{keyword}'")
  @invalid("expected '{form}'")
}

// Lines may come in any order, so this reads devices first, then links, and then the rest.
pub fn parse(text: Str) -> Layout uses nothing {
  lines = split_lines(text)
  members = read_members(lines.filter(line => line.words[0] == "device"))
  var ids = Map<Text, Id>()
  for id, member in members { ids[member.name] = id }
  links = read_links(lines.filter(line => line.words[0] == "link"), ids)

  var layout = Layout { members, links }, settings = Set<Text>()
  for line in lines {
    keyword = line.words[0]
    if keyword is "interval" | "lifetime" | "end" {
      if settings.has(keyword) { fail line.invalid("'{keyword}' is set twice") }
      settings.add(keyword)
    }

    match line.words[..] {
      ["device", ..] | ["link", ..] => {}
      ["interval", word] => layout.interval = line.period(word)
      ["lifetime", word] => layout.lifetime = line.period(word)
      ["end", word] => layout.end = line.time(word)
      else => layout.events.push(read_event(line, ids, layout.links))
    }
  }

  layout.events.sort_by(event => event.at)
  if layout.end is some(end) and layout.events.last() is some(last) and last.at > end {
    fail Invalid { line: none, message: "'{last.words}' comes after the end of the run" }
  }

  layout
}

// Numbers a file's lines, and leaves out a byte order mark, comments and blank lines. So every Line
// has a word.
fn split_lines(text: Str) -> List<Line> {
  var lines = List<Line>(), number = 0

  // `lines` splits at LF and CR LF. A lone CR has to end a line too, or in a file that has only
  // those, the first comment would swallow all the rest.
  for piece in text.trim_prefix("\u{feff}").lines() {
    for whole in piece.split('\r') {
      number += 1
      content = whole.cut('#').0.trim()
      if content.is_empty() { continue }
      line = Line { number, words: content.words().list() }
      if line.words.any(word => word.chars.any(char => char.is_unsafe_to_print())) {
        fail line.invalid("there's a control character")
      }

      lines.push(line)
    }
  }

  lines
}

fn read_members(lines: [Line]) -> List<Member> {
  var members = List<Member>(), names = Set<Text>(), identities = Set<u64>()
  for line in lines {
    [_, name, "id", id_word, "rank", rank_word] = line.words[..] else fail line.misused("device")
    identity = id_word.to_u64() else fail line.invalid("'{id_word}' isn't an id, such as 17")
    rank = line.rank(rank_word)
    if names.has(name) { fail line.invalid("there's already a device named '{name}'") }
    if identities.has(identity) { fail line.invalid("another device has the id {identity}") }
    names.add(name)
    identities.add(identity)
    members.push(Member { name, identity, rank })
  }

  if members.is_empty() {
    fail Invalid { line: none, message: "the layout has no devices" }
  }

  members.sorted_by(member => member.identity)
}

fn read_links(lines: [Line], ids: Map<Text, Id>) -> Set<Link> {
  var links = Set<Link>()
  for line in lines {
    [_, a, b] = line.words[..] else fail line.misused("link")
    link = line.pair(a, b, ids)
    if links.has(link) { fail line.invalid("'{a}' and '{b}' are already linked") }
    links.add(link)
  }

  links
}

// A change that has no `at` applies from the start.
fn read_event(line: Line, ids: Map<Text, Id>, links: Set<Link>) -> Event {
  is_timed = line.words[0] == "at" and line.words.size > 2
  at = if is_timed { line.time(line.words[1]) } else { 0 }
  words = line.words[if is_timed { 2 } else { 0 }..]
  change: Change = match words {
    ["crash", name] => :crash(line.device(name, ids))
    ["restart", name] => :restart(line.device(name, ids))
    ["rank", name, number] => :rank(line.device(name, ids), line.rank(number))
    ["cut", a, b] => :cut(line.link(a, b, ids, links))
    ["mend", a, b] => :mend(line.link(a, b, ids, links))
    ["split", _, ..] => :split(Set.of(words[1..].map(name => line.device(name, ids))))
    ["heal"] => :heal
    ["loss", percent] => :loss(line.chance(percent))
    ["repeat", percent] => :repeat(line.chance(percent))
    ["delay", least, most] => :delay(line.delay(least, most))
    ["late", percent, most] =>
      :late(Lateness { chance: line.chance(percent), most: line.time(most) })
    ["device" | "link" | "interval" | "lifetime" | "end" | "at", ..] if is_timed =>
      fail line.invalid("'{words[0]}' can't come after 'at'")
    else => fail line.misused(words[0])
  }

  Event { at, change, words: words.join(" ") }
}

fn Line.device(self, name: Str, ids: Map<Text, Id>) -> Id {
  ids.get(name) else fail @invalid("there's no device named '{name}'")
}

fn Line.rank(self, word: Str) -> Int {
  word.to_int() else fail @invalid("'{word}' isn't a rank, such as 1")
}

fn Line.pair(self, a: Str, b: Str, ids: Map<Text, Id>) -> Link {
  if a == b { fail @invalid("a link needs two different devices") }
  Link.between(@device(a, ids), @device(b, ids))
}

fn Line.link(self, a: Str, b: Str, ids: Map<Text, Id>, links: Set<Link>) -> Link {
  link = @pair(a, b, ids)
  if not links.has(link) { fail @invalid("there's no link between '{a}' and '{b}'") }
  link
}

fn Line.time(self, word: Str) -> Time {
  duration =
    time.parse_duration(word) else fail @invalid("'{word}' isn't a time, such as 250ms or 2s")
  if duration.micros() % 1000 != 0 {
    fail @invalid("'{word}' isn't a whole number of milliseconds")
  }

  Time.of(duration.ms()) else fail @invalid("'{word}' is negative")
}

fn Line.period(self, word: Str) -> Period {
  Period.of(@time(word)) else fail @invalid("the time has to be at least 1ms")
}

fn Line.delay(self, least_word: Str, most_word: Str) -> Delay {
  (least, most) = (@time(least_word), @time(most_word))
  if least > most { fail @invalid("the least delay is more than the most") }
  Delay { least, most }
}

fn Line.chance(self, word: Str) -> Chance {
  chance_of(word) else fail @invalid("'{word}' isn't a percentage from 0% to 100%")
}

fn chance_of(word: Str) -> Chance? {
  percent = try (try word.strip_suffix("%")).to_float()
  Chance.of(percent / 100.0)
}
