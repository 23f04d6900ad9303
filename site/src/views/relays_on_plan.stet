// The network as it's drawn on the plan.
import icons { Icon }
import ../rules/network { Link, Relay, gateway }
import ../rules/prospect { Prospect }
import ../visit
import ../words

pub view Links() {
  <g aria-hidden="true">
    for link in Link.all {
      is_working = not visit.outages.links.has(link)
        and [link.one, link.other].all(end => not visit.advice.prospect(end).path.is_empty())
      <line
        class="link link-{link.name}"
        class.dead={not is_working}
        class.on-path={is_on_path(link, visit.shown)}
        x1={link.one.x}
        y1={link.one.y}
        x2={link.other.x}
        y2={link.other.y}
      />
      if visit.outages.links.has(link) {
        (x, y) = ((link.one.x + link.other.x) / 2, (link.one.y + link.other.y) / 2)
        <path class="break" d="M{x} {y}m-18-18l36 36m0-36l-36 36"/>
      }
    }
  </g>
}

fn is_on_path(link: Link, prospect: Prospect) -> Bool {
  path = prospect.path
  prospect.can_be_surveyed() and any i in 1..path.size { link.joins(path[i - 1], path[i]) }
}

// For the keyboard, the table of relays has a button for each.
pub view Relays() {
  for relay in Relay.all {
    prospect = visit.advice.prospect(relay)
    <g
      class="relay relay-{relay.name}"
      class.offline={prospect.path.is_empty()}
      class.chosen={relay == visit.shown.relay}
      transform="translate({relay.x} {relay.y})"
      class.pickable={visit.is_placed}
      on.click={if visit.is_placed { visit.open(relay) }}
      role="presentation"
    >
      <title>"{relay.label}, {relay.site}: {words.verdict(prospect).lower_ascii()}"</title>
      <circle r="38"/>
      <Icon name={icon(prospect)} x="-25" y="-25" width="50" height="50"/>
      <text y="-56">{relay.label}</text>
    </g>
  }
}

fn icon(prospect: Prospect) -> icons.Drawing {
  match prospect.status {
    :switched_off => icons.power_off
    :cut_off => icons.unplug
    else => if prospect.relay == gateway { icons.globe } else { icons.radio_tower }
  }
}
