// The icon and the color that stand for each event and each state.
import icons { Drawing, Icon }
import ../rules/cast { Character }
import ../rules/bible { Likeness }
import ../rules/events { Event }
import ../rules/facts { Fact, State }

pub table icon_of(event: Event) -> Drawing {
  :kiss          => icons.heart
  :wedding       => icons.church
  :elopement     => icons.luggage
  :jilted        => icons.heart_crack
  :divorce       => icons.scissors
  :inheritance   => icons.gem
  :blackmail     => icons.mail_warning
  :takeover      => icons.trending_down
  :dark_secret   => icons.key_round
  :secret_baby   => icons.baby
  :slap          => icons.hand
  :evil_twin     => icons.drama
  :unmasking     => icons.venetian_mask
  :amnesia       => icons.brain
  :flashback     => icons.rewind
  :staircase     => icons.ambulance
  :awakening     => icons.heart_pulse
  :disappearance => icons.footprints
  :abduction     => icons.orbit
  :entrance      => icons.door_open
  :washed_ashore => icons.life_buoy
  :arrest        => icons.siren
  :framed        => icons.scan_face
  :revenge       => icons.flame
  :witness       => icons.gavel
  :jailbreak     => icons.lock_open
  :poison        => icons.skull
  :clifftop      => icons.mountain
  :funeral       => icons.flower_2
  :resurrection  => icons.ghost
}

// An event takes the color of the state that it leaves, or else of the one that it ends.
pub fn hue_of(event: Event) -> State {
  event.gives else event.needs else panic("every event changes a fact")
}

pub view Emblem(card: Event) {
  <span class="emblem hue-{hue_of(card).name}"><Icon name={icon_of(card)}/></span>
}

pub view FactTags(likeness: Likeness) {
  <span class="tags">
    for fact in likeness.facts key fact.state {
      <span class="tag hue-{fact.state.name}" class.sidelined={fact.state.sidelines}>
        {tag_text(fact, likeness.who)}
      </span>
    }
  </span>
}

fn tag_text(fact: Fact, who: Character) -> Text {
  partner = fact.other_than(who) else return fact.state.label
  if fact.state == :married { "Wed to {partner.called}" } else { "Loves {partner.called}" }
}
