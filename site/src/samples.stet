// Ready-made faces and lines. They have no corrections, so the page guesses their parts as it does
// for any drawing.
import ./face { Face }
import ./geometry { Line }
import ./phonetics { Voice }
import ./play { Actor }
import ./shapes { bow, curls, oval, wave, zigzag }

pub const faces: List<Face> = [rascal(), cat(), monster(), robot()]

pub const lines: List<Line> = [
  wave(40.0, 190.0, 195.0, 45.0, 0.6)
    + zigzag([(205, 245), (250, 70), (285, 190)])
    + bow((285.0, 190.0), (335.0, 235.0), 14.0)
    + curls(335.0, 440.0, 235.0, 130.0, 1)
    + zigzag([(465, 235), (490, 110)])
    + bow((490.0, 110.0), (560.0, 190.0), 22.0)
    + curls(560.0, 765.0, 190.0, 125.0, 2),
  zigzag([(50, 260), (100, 60), (150, 250), (240, 150), (330, 245), (390, 70), (420, 200)])
    + curls(420.0, 750.0, 200.0, 130.0, 3),
  curls(50.0, 360.0, 280.0, 100.0, 3)
    + wave(360.0, 620.0, 280.0, 150.0, 0.45)
    + zigzag([(750, 40)]),
  zigzag([(50, 50), (190, 90), (80, 160), (210, 210), (130, 270)])
    + curls(210.0, 600.0, 270.0, 170.0, 3)
    + zigzag([(640, 270), (690, 120), (750, 260)]),
]

// After a drawing of the child's own comes the first sample.
pub fn after<T: Copy + Equal>(shown: T, all: [T]) -> T {
  all[((all.find(shown) else -1) + 1) % all.size]
}

pub fn is_childs_own(face: Face) -> Bool { not face.strokes.is_empty() and not faces.has(face) }

// A ready-made face with a stroke or a label added still has its look, so it's strokes that count.
pub fn friend_for(first: Actor, id: Int) -> Actor {
  claim result.id == id and result.voice != first.voice

  face = faces.min_by(it => {
    it.strokes.count(stroke => first.face.strokes.any(own => own.line == stroke.line))
  }) else panic("there are ready-made faces")

  Actor { id, face, voice: after(first.voice, Voice.all) }
}

fn rascal() -> Face {
  var face = Face()
  face.add(oval(300.0, 315.0, 380.0, 390.0), :orange)
  face.add(oval(86.0, 315.0, 54.0, 78.0), :orange)
  face.add(oval(514.0, 315.0, 54.0, 78.0), :orange)
  face.add(curls(165.0, 435.0, 150.0, 95.0, 5), :purple)
  face.add(oval(228.0, 270.0, 80.0, 88.0), :black)
  face.add(oval(370.0, 266.0, 92.0, 98.0), :black)
  face.add(oval(234.0, 276.0, 18.0, 20.0), :black)
  face.add(oval(376.0, 272.0, 18.0, 20.0), :black)
  face.add(bow((186.0, 208.0), (262.0, 200.0), -12.0), :purple)
  face.add(bow((332.0, 190.0), (412.0, 198.0), -14.0), :purple)
  face.add(bow((280.0, 338.0), (320.0, 338.0), 14.0), :orange)
  face.add(bow((205.0, 385.0), (398.0, 378.0), 42.0), :red)
  face
}

fn cat() -> Face {
  var face = Face()
  face.add(oval(300.0, 335.0, 420.0, 350.0), :pink)
  face.add(zigzag([(125, 235), (115, 70), (240, 166)]), :pink)
  face.add(zigzag([(360, 166), (485, 70), (475, 235)]), :pink)
  face.add(oval(215.0, 290.0, 88.0, 74.0), :green)
  face.add(oval(385.0, 290.0, 88.0, 74.0), :green)
  face.add(oval(215.0, 290.0, 10.0, 36.0), :black)
  face.add(oval(385.0, 290.0, 10.0, 36.0), :black)
  face.add(bow((185.0, 228.0), (250.0, 224.0), -9.0), :black)
  face.add(bow((350.0, 224.0), (415.0, 228.0), -9.0), :black)
  face.add(zigzag([(280, 340), (320, 340), (300, 365), (280, 340)]), :red)
  face.add(zigzag([(35, 335), (165, 370), (40, 410)]), :black)
  face.add(zigzag([(565, 335), (435, 370), (560, 410)]), :black)
  face.add(
    bow((220.0, 400.0), (300.0, 402.0), 22.0) + bow((300.0, 402.0), (380.0, 400.0), 22.0),
    :black,
  )
  face
}

fn monster() -> Face {
  var face = Face()
  face.add(oval(300.0, 320.0, 430.0, 390.0), :green)
  face.add(zigzag([(150, 178), (105, 55), (212, 140)]), :orange)
  face.add(zigzag([(388, 140), (495, 55), (450, 178)]), :orange)
  face.add(oval(300.0, 265.0, 140.0, 130.0), :black)
  face.add(oval(304.0, 270.0, 34.0, 34.0), :blue)
  face.add(bow((225.0, 182.0), (375.0, 178.0), -18.0), :black)
  face.add(
    zigzag([(180, 385), (225, 420), (262, 402), (300, 428), (338, 402), (375, 420), (420, 385)]),
    :purple,
  )
  face
}

fn robot() -> Face {
  var face = Face()
  face.add(zigzag([(115, 145), (488, 138), (482, 502), (120, 508), (115, 145)]), :blue)
  face.add(zigzag([(300, 140), (285, 118), (315, 100), (300, 80)]), :black)
  face.add(oval(300.0, 56.0, 44.0, 44.0), :red)
  face.add(zigzag([(115, 270), (72, 275), (74, 365), (118, 370)]), :blue)
  face.add(zigzag([(486, 270), (528, 275), (526, 365), (484, 370)]), :blue)
  face.add(oval(220.0, 275.0, 90.0, 90.0), :orange)
  face.add(oval(380.0, 275.0, 90.0, 90.0), :orange)
  face.add(oval(220.0, 275.0, 20.0, 20.0), :black)
  face.add(oval(380.0, 275.0, 20.0, 20.0), :black)
  face.add(zigzag([(178, 202), (262, 200)]), :black)
  face.add(zigzag([(338, 200), (422, 202)]), :black)
  face.add(oval(300.0, 410.0, 170.0, 40.0), :red)
  face
}
