// A face as it's shown, at rest or talking.
import ./face { Face }
import ./geometry { bounds_of }
import ./lips { Lips }
import ./opening { Opening, opened }
import ./paper { path_of }
import ./performance
import ./play { Seat }
import ./rig { Limb, limbs_of }

var is_blinking = false

task blink {
  loop {
    await sleep(4s)
    @is_blinking = true
    await sleep(130ms)
    @is_blinking = false
  }
}

pub view Puppet(face: Face, seat: Seat) {
  live limbs = limbs_of(face)
  live mouth = @limbs.find_where(limb => limb.motion == :lips)
  live lips = @mouth.map(index => Lips(@limbs[index].points))
  live opening = if performance.time is some(time) {
    performance.scene.opening_of(seat, time)
  } else {
    none
  }

  live paths = @limbs.map(limb => {
    if @lips is some(lips) and @opening is some(opening) {
      path_of(limb.posed(lips, opening))
    } else {
      path_of(limb.points)
    }
  })

  live expression: Str = match performance.time {
    none => "resting"
    some(time) if performance.scene.talker_at(time) != seat => "resting"
    some(_) if performance.is_replying => performance.score.mood.name
    some(_) => "talking"
  }

  // The head bobs up for a high note.
  live lift = if performance.said_index is some(i) and performance.scene.speaker == seat {
    (performance.score.cues[i].syllable.tune.middle - 40) / 4
  } else {
    0
  }

  <g
    class="puppet"
    class.blinking={@is_blinking}
    class.still={performance.is_held_still}
    data-expression={@expression}
    style.translate="0 {-@lift}px"
  >
    // The tints all go underneath, so that an eye can't hide a pupil that was drawn before it.
    <g>
      for i, limb in @limbs key i {
        if not limb.is_ring { continue }
        <path
          class="tint"
          class.warm={limb.crayon == :black and limb.part == :other}
          data-motion={limb.motion.name}
          fill={limb.crayon.color}
          d={@paths[i]}
        />
      }
    </g>
    if performance.time is none { <Highlights limbs={@limbs} paths={@paths}/> }
    <g>
      for i, limb in @limbs key i {
        <path
          class="ink stroke"
          data-part={limb.part.name}
          data-motion={limb.motion.name}
          stroke={limb.crayon.color}
          d={@paths[i]}
        />
      }
    </g>
    // The open mouth goes on top, so that it shows even if it has been colored over.
    if @lips is some(lips) and @opening is some(opening) and @mouth is some(mouth) {
      <InsideOfMouth lips={lips} opening={opening}/>
      <path class="ink" stroke={@limbs[mouth].crayon.color} d={@paths[mouth]}/>
    }
  </g>
}

// Shows the guess, as if with highlighter pens.
view Highlights(limbs: [Limb], paths: [Text]) {
  <g class="highlights">
    for i, limb in limbs key i {
      if limb.part == :other or limb.motion == :pupil { continue }
      <path class="ink" data-part={limb.part.name} data-motion={limb.motion.name} d={paths[i]}/>
    }
  </g>
}

view InsideOfMouth(lips: Lips, opening: Opening) {
  (upper, lower) = opened(lips, opening)
  outline = path_of(upper + lower)
  bounds = bounds_of(upper + lower)

  <clipPath id="between-lips"><path d={outline}/></clipPath>
  <g class="inside" data-shape={opening.shape.name} clip-path="url(#between-lips)">
    <path class="throat" d={outline}/>
    <ellipse
      class="tongue"
      cx={bounds.center().x}
      cy={bounds.bottom}
      rx={0.32 * bounds.width()}
      ry={0.32 * bounds.height()}
    />
    <path class="teeth" d={path_of(upper)}/>
  </g>
}
