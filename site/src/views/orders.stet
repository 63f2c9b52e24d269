// What each table wants, beside the faces that it would get now.
import icons { Icon }
import ../game
import ../looking
import ../rules/scene { letter }
import ../rules/spill { Serving }
import ../shown
import ./face { FaceIcon }

pub view Orders() {
  live bill = game.tonight.bill()
  live pays = if game.tonight.has_landed { "This course pays" } else { "Resuming now would pay" }

  <ul class="orders" aria-label="Orders">
    for serving in shown.servings { <OrderRow serving={serving}/> }
  </ul>
  if @bill.is_hinted and not looking.is_open {
    <p class="pay" aria-live="polite">
      "{@pays} " <strong>"${@bill.tips()}"</strong> ", after a fee of ${@bill.fee()}."
    </p>
  }
}

view OrderRow(serving: Serving) {
  <li class="party-{serving.party.name}" class.met={serving.is_wanted()}>
    <h2>
      <span class="sr-only">"{serving.party.title} table: "</span>
      {serving.order.title(serving.faces.size)}
    </h2>
    <p class="tip">
      if serving.is_wanted() {
        <Icon name={icons.check}/><span class="sr-only">"Ready, "</span>
      }
      "${serving.offer()}"
    </p>
    <div class="dice">
      for i, hanging in shown.scene.dice key i {
        if hanging.party == serving.party {
          <span><FaceIcon face={hanging.die.top} party={hanging.party}/>{letter(i)}</span>
        }
      }
    </div>
    <p class="meaning">{serving.order.explanation(serving.faces.size)}</p>
  </li>
}
