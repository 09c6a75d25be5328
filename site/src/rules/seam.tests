fn loaded(pulls: [Size]) -> Seam {
  var seam = Seam(:tight, pulls.map(_ => 100))
  seam.bear(pulls)
  seam
}

fn loads(seam: Seam) -> List<Size> { seam.fastenings.map(it => it.load) }

test "a stitch that snaps hands half of its load to each neighbor" {
  var seam = loaded([10, 20, 60, 30, 40])
  seam.snap(2)
  expect loads(seam) == [10, 50, 0, 60, 40]
}

test "across a rip, the nearer neighbor takes more" {
  var seam = loaded([10, 20, 60, 30, 40])
  seam.snap(2)
  seam.snap(3)
  expect loads(seam) == [10, 70, 0, 0, 80]
}

test "a stitch at the end hands everything to its one neighbor" {
  var seam = loaded([10, 20, 30])
  seam.snap(0)
  expect loads(seam) == [0, 30, 30]
  seam.snap(2)
  expect loads(seam) == [0, 60, 0]
  seam.snap(1)
  expect loads(seam) == [0, 0, 0]
}

test "when the pull changes, each rip's load still stops at the nearest that hold" {
  var seam = loaded([0, 0, 0, 0, 0, 0, 0, 0])
  for at in [0, 3, 4, 6] { seam.snap(at) }
  seam.bear([7, 10, 20, 30, 90, 40, 50, 60])
  expect loads(seam) == [0, 10 + 7, 20 + 20 + 30, 0, 0, 40 + 10 + 60 + 25, 0, 60 + 25]
}

test "a mended stitch takes its own load back" {
  var seam = loaded([10, 20, 30])
  seam.snap(1)
  seam.sew(1, :loose, 50)
  seam.bear([10, 20, 30])
  expect loads(seam) == [10, 20, 30] and seam.broken_count() == 0
}

test "pulling a ripped seam afresh gives the loads that the snaps left, but for rounding" (
  drawn: [u16; 6],
  order: [u8; 4],
) {
  pulls: List<Size> = drawn.map(pull => Int(pull))
  var seam = loaded(pulls)
  for at in order { seam.snap(Int(at) % 6) }
  handed = loads(seam)
  seam.bear(pulls)
  for i, load in loads(seam) { expect (load - handed[i]).abs() <= 4 }
}
