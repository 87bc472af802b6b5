import ./helpers { long_name }

fn Theater.seat_ten(edit self, edit tx: Tx, table_name: Str) -> List<Guest> {
  List.filled_by(10, number => {
    (guest, traffic) = @join(edit tx, table_name, long_name(number)) catch _ {
      panic("a seat was refused")
    }

    expect traffic is :normal
    guest
  })
}

fn empty_theater() -> Theater {
  Theater { settings: Settings { scene_count: 9, step_time: 60s, scrap_count: 3 } }
}

test "a game is never a flood, however fast it's played" {
  var theater = empty_theater(), tx = Tx.for_test()
  guests = theater.seat_ten(edit tx, "globe")
  expect theater.act(edit tx, guests[0], :start) is :normal
  for _ in 0..17 {
    for guest in guests { expect theater.act(edit tx, guest, :done) is :normal }
  }

  expect theater.take_outbox(guests[0]).text.contains("=== CURTAIN")
}

test "a flood is counted against its own table, and only for what the others are told" {
  var theater = empty_theater(), tx = Tx.for_test()
  guests = theater.seat_ten(edit tx, "globe")
  _ = theater.act(edit tx, guests[0], :start)
  floods = List.filled_by(20, _ => {
    expect theater.act(edit tx, guests[0], :say("a b c d")) is :normal
    _ = theater.act(edit tx, guests[0], :done)
    theater.act(edit tx, guests[0], :undo)
  })

  expect floods[0] is :normal and floods[19] is :flood
  expect theater.act(edit tx, guests[0], :help) is :normal
  _ = theater.seat_ten(edit tx, "rose")

  for guest in guests { theater.leave(edit tx, guest) }
  expect theater.allowances.by_table.keys() == ["rose"]
}
