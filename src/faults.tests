import ./helpers { hall_after, layout_of }

// The triangle a, b, c, with the tail c, d, e. A device's Id is its place in the alphabet.
const kite = """
  device a id 1 rank 3
  device b id 2 rank 3
  device c id 3 rank 4
  device d id 4 rank 2
  device e id 5 rank 1
  link b a
  link b c
  link c a
  link c d
  link d e
  """

fn kite_after(changes: Str) -> Hall { hall_after(layout_of("{kite}; {changes}")) }

fn name(id: Id) -> Text { "abcde"[id..id + 1] }

// Names each crash by its device, and each cut by its two ends.
fn faults_after(changes: Str) -> Text {
  names = single_faults(kite_after(changes)).map(fault => match fault {
    :crash(id) => name(id)
    :cut(link) => name(link.low) + name(link.high)
  })

  names.sorted().join(" ")
}

test faults_after {
  ""                   => "a ab ac b bc c cd d de e"
  "cut c a"            => "a ab b bc c cd d de e"
  "cut c a; mend a c"  => "a ab ac b bc c cd d de e"
  "split a b"          => "a ab b c cd d de e"
  "crash c"            => "a ab b d de e"
  "crash c; restart c" => "a ab ac b bc c cd d de e"
  "loss 99.9%"         => "a ab ac b bc c cd d de e"
  "loss 100%; crash e" => "a b c d"
}

// Gives the main piece's reference, and then the stranded devices.
fn damage_by(changes: Str, fault: Fault) -> Text {
  damage = Damage.of(kite_after(changes), fault)
  reference = damage.reference.map(clock => name(clock.id)) else "-"
  "{reference}/{damage.stranded.map(id => name(id)).join("")}"
}

fn cut(a: Id, b: Id) -> Fault { :cut(Link.between(a, b)) }

test damage_by {
  "", cut(0, 1)                          => "e/"
  "", :crash(4)                          => "d/"
  "", cut(2, 3)                          => "a/de"
  "", :crash(3)                          => "a/e"
  "", :crash(2)                          => "e/ab"
  "crash e; crash a; crash b", cut(2, 3) => "d/c"
  "crash d; cut a b", :crash(2)          => "a/b"
  "cut c d", :crash(0)                   => "b/"
  "cut c d", cut(3, 4)                   => "e/d"
  "crash d", :crash(4)                   => "-/"
  "loss 100%", :crash(2)                 => "-/"
}
