// The key to the map's symbols.
import ./desk
import ./symbols { Doubt, Giggle, Glance, Interchange, Sighting, Snore }

pub view MapKey() {
  <ul aria-label="Key to the map">
    <Entry label="Hidden giggle">
      <Interchange lane={0.0}/><Giggle loudness={2} is_heard={false}/>
    </Entry>
    <Entry label="Heard"><Giggle loudness={2} is_heard={true}/></Entry>
    <Entry label="Snore"><Snore is_heard={true}/></Entry>
    <Entry label="Drowned out"><Snore is_heard={false}/></Entry>
    <Entry label="Snore overdue"><Doubt is_small={false}/></Entry>
    <Entry label="Sight"><Sighting seen={none}/></Entry>
    <Entry label="Glance"><Glance/></Entry>
    if desk.house.stops.any(stop => stop.tickle > 1) {
      <Entry label="Ticklish"><rect x="-15" y="-10" width="30" height="20" rx="4"/></Entry>
    }
  </ul>
}

view Entry(label: Str, children: view()) {
  <li><svg viewBox="-17 -17 34 34" aria-hidden="true">children()</svg>{label}</li>
}
