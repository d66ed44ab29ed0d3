import ./layout_file

// The triangle a, b, c, with the tail c, d, e. A device's Id is its place in the alphabet.
const kite = """
  device a id 1 rank 3
  device b id 2 rank 3
  device c id 3 rank 4
  device d id 4 rank 2
  device e id 5 rank 1
  link b a
  link b c
  link c a
  link c d
  link d e
  """

fn hall_after(changes: Str) -> Hall {
  layout = layout_file.parse("{kite}\n{changes.replace("; ", "\n")}")
  var hall = Hall(layout)
  for event in layout.events { hall.apply(event.change) }
  hall
}

fn name(id: Id) -> Text { "abcde"[id..id + 1] }

// Names each crash by its device, and each cut by its two ends.
fn faults_after(changes: Str) -> Text {
  names = single_faults(hall_after(changes)).map(fault => match fault {
    :crash(id) => name(id)
    :cut(link) => name(link.low) + name(link.high)
  })

  names.sorted().join(" ")
}

test faults_after {
  ""                   => "a ab ac b bc c cd d de e"
  "cut c a"            => "a ab b bc c cd d de e"
  "cut c a; mend a c"  => "a ab ac b bc c cd d de e"
  "split a b"          => "a ab b c cd d de e"
  "crash c"            => "a ab b d de e"
  "crash c; restart c" => "a ab ac b bc c cd d de e"
  "loss 99.9%"         => "a ab ac b bc c cd d de e"
  "loss 100%; crash e" => "a b c d"
}
