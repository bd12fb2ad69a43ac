// The customer's orders, and how the one that's been taken is coming along.
import icons { Icon }
import ./hint { Hint }
import ./order { Condition, Order }
import ./prizes
import ./salon
import ./verdict { short_tale }

pub view OrderPad() {
  <section class="order-pad" aria-label="Her orders">
    <div class="orders">
      for order in salon.customer.orders { <Choice order={order}/> }
    </div>
    if salon.order is some(order) { <Progress order={order}/> }
  </section>
}

view Choice(order: Order) {
  live is_taken = salon.order?.number == order.number

  <button
    class="plain order dye-{order.ending.dye.name}"
    class.taken={@is_taken}
    data-order={order.number}
    on.click={salon.take_order(if @is_taken { none } else { order })}
  >
    <Medal order={order}/>
    <span>
      <b>"{if @is_taken { "Drop" } else { "Take" }} order {order.number}"</b>
      " "
      <span>{order.ending.label}</span>
    </span>
  </button>
}

view Progress(order: Order) {
  <ul class="conditions" aria-label="Conditions">
    for condition in Condition.all {
      is_met = order.meets(condition, salon.trim)
      <li class.met={is_met}>
        <Icon name={if is_met { icons.circle_check_big } else { icons.circle_dashed }}/>
        <span class="sr-only">
          if is_met { "Met: " } else { "Not met: " }
        </span>
        <span class="condition">{describe(order, condition, salon.trim.cuts.size)}</span>
      </li>
    }
  </ul>
  <p class="counted">
    "Tufts "
    for place, at in order.haircut.tufts() key at {
      if place > 0 { ", " }
      if salon.trim.has(at) { <b>"{at + 1}"</b> } else { <del>"{at + 1}"</del> }
    }
    " count toward that haircut. Keep more there than on any other part."
  </p>
  <div class="hint">
    <button class="small" on.click={salon.ask_for_hint()}>
      <Icon name={icons.lightbulb}/>"Hint"
    </button>
    <p role="status">
      if salon.hint is some(hint) { {advice(hint)} }
    </p>
  </div>
}

fn advice(hint: Hint) -> Text {
  match hint {
    :show_owner => "It's filled. Show the owner."
    :clip(at) => "Clip {at + 1}."
    :undo(count) => "No further cuts can fill it. Undo {count.with_noun("cut", "cuts")}."
  }
}

fn describe(order: Order, condition: Condition, snips_used: Int) -> Text {
  match condition {
    :ending => "Ending: {order.ending.label}"
    :blame => "Blame: {order.blame.at + 1} leans on {order.blame.cause + 1}"
    :haircut => "Haircut: {order.haircut.title}"
    :snips => "{snips_used} of {order.snips} snips used"
    :length => "{short_tale} tufts or fewer"
    :tail => "Tip of the tail on"
  }
}

// This takes the pad's place once the owner has been shown the dog.
pub view Reply(order: Order) {
  live outcome = if order.is_filled(salon.trim) { "filled" } else { "not filled" }

  <section class="reply" aria-label="Her order" role="status">
    <Medal order={order}/>
    <p>
      <b>"Order {order.number}, {@outcome}"</b>
      <span class="words">"“{order.reply(salon.trim).join(" ")}”"</span>
    </p>
  </section>
}

view Medal(order: Order) {
  live is_won = prizes.has_medal(salon.customer.id, order)

  <svg
    class="medal dye-{order.ending.dye.name}"
    class.awarded={@is_won}
    viewBox="-20 -36 40 56"
    role="img"
    aria-label={if @is_won { "Medal won" } else { "Medal not won yet" }}
  >
    <path class="medal-ribbon" d="M -15 -34 H 15 L 7 -14 H -7 Z"/>
    <circle class="medal-disc" r="17"/>
    <path class="medal-tick" d="M -8 0 L -2 7 L 8 -7"/>
  </svg>
}
