// The choice of voice, and the button that starts the show.
import icons { Icon }
import ./performance
import ./phonetics { Voice }
import ./studio

live missing_mouth: Str = match studio.mouthless {
  _ if not studio.has_friend => "Draw a mouth first"
  [0] => "The first face needs a mouth"
  [1] => "The friend needs a mouth"
  else => "Both faces need a mouth"
}

pub view Controls() {
  <div class="bar controls">
    <div class="bar" role="group" aria-label="Voice">
      for voice in Voice.all {
        <button
          aria-pressed={studio.actor.voice == voice}
          on.click={performance.choose_voice(voice)}
        >
          <VoiceIcon voice={voice}/>
          <span class="caption">{voice.title}</span>
        </button>
      }
    </div>
    <button
      class="say"
      disabled={not performance.is_ready}
      on.click={if performance.time is none { performance.say_line() } else { performance.stop() }}
    >
      if not performance.is_ready {
        {@missing_mouth}
      } else if performance.time is none {
        <Icon name={icons.play}/>"Say it!"
      } else {
        <Icon name={icons.volume_x}/>"Shush!"
      }
    </button>
  </div>
  if not performance.has_sound {
    <p role="alert">"This browser won't make a sound, so I'm miming."</p>
  }
}

view VoiceIcon(voice: Voice) {
  match voice {
    :kid => <Icon name={icons.smile}/>
    :mouse => <Icon name={icons.rat}/>
    :giant => <Icon name={icons.mountain}/>
    :robot => <Icon name={icons.bot}/>
  }
}
