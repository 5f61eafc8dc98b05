import sim
import ./sheet
import ../tests/sheets { sheet_of }

// A list's spare room can't be seen, but a list that has kept it needs no more to fill up again.
test "looks that are forgotten give their memory back" {
  compiled = sheet_of(["p"], [("top", "0")])
  var looks = Looks.new(sheet.parts_of(compiled).styles)
  winners = [Bid { property: 0, value: 0, rank: 0 }]
  for _ in 0..2 {
    allocated = sim.bytes_allocated(() => {
      for _ in 0..1_000 { _ = looks.add(winners) }
    })

    expect allocated >= looks.bytes_used()
    looks.forget_all()
  }
}
