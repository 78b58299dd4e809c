// The clearing. Its picture is SVG, and the tags are buttons that lie over that.
import ../board/layout { noose_radius }
import ../board/point { Point }
import ../board/room { Patch, find_room, mouse_size, room_by_tag, tag_patches, trapper_size }
import ../play
import ../rules/net { ends_of }
import ../rules/outlook { nearest_cut }
import ./fireflies { Fireflies }
import ./ground { Ground }
import ./lion { Lion, Mood }
import ./mouse { Mouse }
import ./ropes { Cord, Knot, Stake, Strand }
import ./tag { Tag }
import ./trapper_figure { TrapperFigure }

pub view Board() {
  live shape = play.layout.shape

  <div class="board {@shape.name}-board">
    <svg
      viewBox="0 0 {@shape.width} {@shape.height}"
      role="img"
      aria-label={if play.status == :freed { "The lion, free" } else { "The lion in the net" }}
    >
      <Ground shape={@shape} seed={play.number}/>
      for at, strand in play.strands key at {
        <Strand
          id="rope-{at}"
          rope={play.layout.rope(play.strands, at)}
          count={strand.need.count}
          class.shown={play.shown_cut.has(at)}
          class.chalked={play.chalked.has(at)}
          class.leak={play.plan is some(plan) and plan.leak.has(at)}
          class.slack={play.slack.has(at)}
          is_broken={play.game.is_broken(at)}
          is_tarred={play.tarred.has(at)}
        />
      }
      for end in ends_of(play.strands) key end {
        place = play.layout.place(end)
        match end {
          :lion => <Captive place={place}/>
          :knot(_) => <Knot place={place}/>
          :stake(_) => <Stake place={place}/>
        }
      }
      if play.status == :freed {
        <g transform="translate({play.layout.place(:lion).svg()})"><Fireflies/></g>
      }
      if play.eyed is some(strand) and @trapper_room is some(room) {
        <TrapperFigure key={strand} place={room.center} target={@tags[strand].center}/>
      }
      <Mouse place={mouse_room().center} bite_count={play.game.dice_placed()}/>
    </svg>
    <div role="group" aria-label="Strands">
      for at in 0..play.strands.size { <Tag at={at}/> }
    </div>
  </div>
}

live tags = tag_patches(play.layout, play.strands)

live trapper_room: Patch? =
  play.eyed.map(strand => room_by_tag(play.layout, play.strands, @tags, trapper_size, strand))

// She keeps by the tag that she last bit, and before and afterward on the lion.
fn mouse_room() -> Patch {
  taken = if @trapper_room is some(room) { @tags + [room] } else { @tags }
  if play.status == :playing and play.last_bitten is some(strand) {
    return room_by_tag(play.layout, play.strands, taken, mouse_size, strand)
  }

  offset = if play.status == :freed { Point(-6.0, -101.0) } else { Point(56.0, 67.0) }
  find_room(play.layout.shape, taken, mouse_size, play.layout.place(:lion) + offset)
}

live mood: Mood = if play.status == :freed {
  :joyful
} else if play.status == :playing and nearest_cut(play.game).dice_missing <= 3 {
  :hopeful
} else if play.game.turns_done >= 7 {
  :afraid
} else {
  :glum
}

view Captive(place: Point) {
  radius = noose_radius

  <g transform="translate({place.svg()})">
    <circle r={radius} fill="#0b102455"/>
    <Cord path="M {radius} 0 A 1 1 0 0 0 {-radius} 0 A 1 1 0 0 0 {radius} 0" width={9.0}/>
    <Lion mood={@mood}/>
    if play.status != :freed {
      <Cord
        path="M -84 36 Q -10 70 87 28 M 58 -70 Q 72 10 20 89 M -86 -32 Q -20 -84 72 -56"
        width={4.5}
      />
    }
  </g>
}
