// The card that says who lives in a home, where they've got to, and whom they know.
import icons { Icon }
import ./life/census { living_in, people }
import ./life/households { address, name_plate }
import ./life/keepsakes { homes_met }
import ./life/patterns { pattern_of }
import ./life/whereabouts { whereabouts }
import ./play
import ./rules/grid { Room, shaft_column }
import ./swatch { Swatch }

pub view HomeCard(room: Room) {
  live friends = homes_met(living_in(room), play.world.block.friendships)
  live wished_for = play.world.wishes.granted_to(room)

  <aside class="home" class.on-left={room.column > shaft_column} aria-label="The chosen home">
    <header>
      <Swatch pattern={pattern_of(room)}/>
      <h2>{name_plate(room)}</h2>
      <button class="ghost icon" aria-label="Close the card" on.click={play.close_card()}>
        <Icon name={icons.x}/>
      </button>
    </header>
    <ul>
      for id in living_in(room) {
        <li><b>{people[id].full_name()}</b> " is {whereabouts(play.world, id)}."</li>
      }
    </ul>
    if not @wished_for.is_empty() {
      <p class="wished">
        "They wished to meet {@wished_for.map(address).join(", ")}, and they did."
      </p>
    }
    if @friends.is_empty() {
      <p>"They don't know anyone yet."</p>
    } else {
      <p>"They have friends in"</p>
      <div class="friends">
        for home in @friends key home.index() {
          <button class="plain" on.click={play.show_card(home)}>
            <Swatch pattern={pattern_of(home)}/>{address(home)}
          </button>
        }
      </div>
    }
  </aside>
}
