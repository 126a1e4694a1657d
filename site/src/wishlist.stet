// The open wishes, as labels sewn along the top of the cloth.
import ./life/patterns { pattern_of }
import ./life/reasons { reason, title }
import ./life/whereabouts { absence }
import ./life/wishes { Wish }
import ./play
import ./swatch { Swatch }

pub view Wishlist() {
  live open = play.world.wishes.open

  <section class="wishes" aria-label="Wishes">
    <h2>"Wishes" <small>"{play.world.wishes.granted.size.with_commas()} granted"</small></h2>
    for wish in @open key title(wish) { <WishLabel wish={wish}/> }
    if @open.is_empty() {
      <p>"Nobody has a wish left. Whatever will they talk about?"</p>
    }
  </section>
}

view WishLabel(wish: Wish) {
  <button
    class="plain wish"
    aria-pressed={play.world.quest == :wish(wish)}
    on.click={play.choose_quest(:wish(wish))}
  >
    <b>
      <Swatch pattern={pattern_of(wish.left)}/>
      {title(wish)}
      <Swatch pattern={pattern_of(wish.right)}/>
    </b>
    <i>{reason(wish)}</i>
    if absence(play.world, wish.homes()) is some(words) { <small>{words}</small> }
  </button>
}
