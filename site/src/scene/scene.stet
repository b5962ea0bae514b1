// Everything that's on the canvas at one moment.
import ../rules/game { Side }
import ../rules/gorge { Gorge }
import ./camera { Camera }
import ./cars { livery }
import ./color { brass }
import ./land { draw_land }
import ./markers { Offer, draw_offers }
import ./notes { Note, draw_levels, draw_note }
import ./river { draw_river }
import ./shown_train { ShownTrain, draw_train }
import ./scenery { draw_station, draw_wilds }
import ./sketch { Sketch }

pub data Scene {
  gorge: Frozen<Gorge>,
  trains: List<ShownTrain>,
  seconds: F64,
  winner: Side? = none,
  notes: List<Note> = [],
  offers: List<Offer> = [],
}

pub fn Scene.sketch(self, camera: Camera) -> Sketch {
  var sketch = Sketch(camera)
  draw_land(edit sketch, @gorge)
  draw_wilds(edit sketch, @gorge)
  draw_river(edit sketch, @gorge, @seconds)
  draw_station(edit sketch, @gorge, @winner.map(livery) else brass, @seconds)
  for train in @trains { draw_train(edit sketch, @gorge, train, @seconds) }
  draw_levels(edit sketch, @gorge)
  for note in @notes { draw_note(edit sketch, @gorge, note) }
  draw_offers(edit sketch, @gorge, @offers)
  sketch
}
