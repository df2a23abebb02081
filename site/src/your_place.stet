// Tells a member where they stand, in a few words or in full.
import icons { Icon }
import ../../share/money { dollars }
import ../../src/outings { Clubmate, Notice, Summary }

pub view PlaceBadge(outing: Summary) {
  match (outing.stage, outing.place) {
    (:lapsed, _) => <span class="badge">"Never confirmed"</span>
    (_, :going(_)) => <span class="badge success">"You're on the list"</span>
    (_, :left_out(:companion)) => <span class="badge warning">"Waiting for your companion"</span>
    (_, :left_out(:price)) => <span class="badge warning">"Waiting for a lower price"</span>
    (_, :declined) => <span class="badge">"You said no"</span>
    (_, :not_replied) => <span class="badge primary">"Please reply"</span>
  }
}

pub view YourPlace(notice: Notice, clubmates: List<Clubmate>) {
  match (notice.summary.stage, notice.summary.place) {
    (:lapsed, _) => <Banner icon={icons.clock} title="This outing was never confirmed">
      "Its day has come, so it takes no more replies."
    </Banner>
    (_, :going(share)) => <Banner
      class="success"
      icon={icons.circle_check}
      title="You're on the list"
    >
      "Your share would be {dollars(share)}. That can change until the secretary confirms."
    </Banner>
    (_, :left_out(:companion)) => <Banner
      class="warning"
      icon={icons.users}
      title="Waiting for your companion"
    >
      "{companion_name(notice, clubmates)} isn't on the list at the moment, so nor are you."
    </Banner>
    (_, :left_out(:price)) => <Banner
      class="warning"
      icon={icons.piggy_bank}
      title="Waiting for a lower price"
    >
      {why_too_dear(notice)}
    </Banner>
    (_, :declined) => <Banner icon={icons.circle_x} title="You said no">
      "You can change your mind until the secretary confirms."
    </Banner>
    (_, :not_replied) => {}
  }
}

view Banner(icon: icons.Drawing, title: Str, children: view(), ...div) {
  <div class="alert your-place" role="status" ...>
    <Icon name={icon}/>
    <div><h2>{title}</h2><p>children()</p></div>
  </div>
}

fn companion_name(notice: Notice, clubmates: [Clubmate]) -> Text {
  id = if notice.answer is some(:yes(conditions)) { conditions.companion } else { none }
  clubmates.first_where(it => it.id == id)?.name else "Your companion"
}

fn why_too_dear(notice: Notice) -> Text {
  limit = if notice.answer is some(:yes(conditions)) { conditions.limit } else { none }
  most = limit else return ""
  if most == 0 { return "You said that you'd only go for free." }

  needed = notice.summary.details.cost.units.ceil_div(most.units)
  "Your share would be over your limit of {dollars(most)}. It takes {needed} people to bring it down to that."
}
