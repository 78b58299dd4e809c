// The clearing. Its picture is SVG, and the tags are buttons that lie over that.
import ../board/layout { noose_radius }
import ../play
import ../rules/net { ends_of }
import ./ropes { Cord, Knot, Stake, Strand }
import ./tag { Tag }

pub view Board() {
  live shape = play.layout.shape

  <div class="board {@shape.name}-board">
    <svg viewBox="0 0 {@shape.width} {@shape.height}" role="img" aria-label="The lion in the net">
      for at, strand in play.strands key at {
        <Strand
          id="rope-{at}"
          rope={play.layout.rope(play.strands, at)}
          count={strand.need.count}
          is_broken={play.game.is_broken(at)}
        />
      }
      for end in ends_of(play.strands) key end {
        place = play.layout.place(end)
        match end {
          :lion => <g transform="translate({place.svg()})"><Noose/></g>
          :knot(_) => <Knot place={place}/>
          :stake(_) => <Stake place={place}/>
        }
      }
    </svg>
    <div role="group" aria-label="Strands">
      for at in 0..play.strands.size { <Tag at={at}/> }
    </div>
  </div>
}

view Noose() {
  radius = noose_radius

  <Cord path="M {radius} 0 A 1 1 0 0 0 {-radius} 0 A 1 1 0 0 0 {radius} 0" width={9.0}/>
}
