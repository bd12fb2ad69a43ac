// Whole visits, with pointing, tapping, keys and buttons in any order. The page is then
// compared with a plain account of what it should show.
import test_tabs { BrowserTab, css, open_tab, role, wait }
import ./appointments { Guest, OrderPlace }
import ./arrow_paths { has_arrows }
import ./customers
import ./groomer {
  effects, glance, line, marked, numbers_in, order_button, shown_hint, shown_title, standing, touch,
  tuft,
}
import ./plain_order { PlainOrder, plain_orders }
import ./plain_story { PlainStory, count_linking_words, count_word }
import ./tray_checks { expect_preview, expect_report }

with test_tabs

// What a reader types, and the title that it gives the tale if it isn't refused.
table Typing | typed: Str                                  | title: Str?      | is_refused: Bool {
  untidy     | " Maud  Moves Out"                          | "Maud Moves Out" | false
  marked_up  | "<i>5%</i> & #1"                            | "<i>5%</i> & #1" | false
  blank      | " "                                         | none             | false
  too_long   | "The Night That Maud Met the Major's Wife!" | none             | true
  linking    | "So Long"                                   | none             | true
}

// A pick counts round the tufts that are left, so that no step is wasted on one that has gone.
type Step =
  | hover(pick: u8)
  | tap(pick: u8)
  | tap_twice(pick: u8)
  | enter(pick: u8)
  | escape
  | undo
  | start_over
  | call_in(Guest)
  | finish_or_resume
  | reload
  | toggle_order(OrderPlace)
  | ask_for_hint
  | retitle(Typing)

type Steps = List<Step> where it.size <= 12

type Visit {
  dogs: List<PlainStory>,
  // Each dog as it was before each cut or Start over that can be taken back.
  pasts: List<List<PlainStory>> = [[], [], []],
  orders: List<Int?> = [none, none, none],
  guest: Guest,
  // The dog that a hint was given for, until it, its order or the customer changes.
  hinted: PlainStory? = none,
  aim: Int? = none,
  has_report: Bool = false,
  is_finished: Bool = false,
  title: Text? = none,
}

fn Visit.dog(self) -> PlainStory { @dogs[@guest] }

fn Visit.order(self) -> PlainOrder? { plain_orders[@guest][try @orders[@guest]] }

fn Visit.pick(self, pick: u8) -> Int? {
  left = @dog().standing()
  if left.is_empty() or @is_finished { none } else { left[Int(pick) % left.size] }
}

fn Visit.press(edit self, number: Int) {
  if @aim == number {
    @pasts[@guest].push(@dog())
    @dogs[@guest].clipped.push(number)
    @aim = none
    @has_report = true
  } else {
    @aim = number
  }
}

fn Visit.rest(edit self) {
  self = Visit { dogs: @dogs, pasts: @pasts, orders: @orders, guest: @guest, hinted: @hinted }
}

fn Visit.take_step(edit self, tab: BrowserTab, step: Step) {
  match step {
    :hover(pick) => {
      number = @pick(pick) else return
      tab.hover(tuft(number))
      @aim = number
    }
    :tap(pick) => {
      number = @pick(pick) else return
      touch(tab, tuft(number))
      @press(number)
    }
    :tap_twice(pick) => for _ in 0..2 {
      @take_step(tab, :tap(pick))
      wait(1s)
    }
    :enter(pick) => {
      number = @pick(pick) else return
      tab.focus(css(".ramble"))
      tab.focus(line(number))
      glance()
      tab.press("enter")
      @aim = number
      @press(number)
      left = @dog().standing()
      @aim = left.first_where(it => it > number) else left.last()
    }
    :escape => {
      tab.press("escape")
      @aim = none
    }
    :undo => {
      tab.press("ctrl+z")
      if @pasts[@guest].pop() is some(before) { @dogs[@guest] = before }
      @rest()
    }
    :start_over => if not @dog().clipped.is_empty() {
      touch(tab, "Start over")
      @pasts[@guest].push(@dog())
      @dogs[@guest].clipped.clear()
      @rest()
    }
    :call_in(guest) => {
      touch(tab, role(:tab, customers.all()[guest].owner))
      if guest == @guest { return }
      @rest()
      @hinted = none
      @guest = guest
    }
    :finish_or_resume => if @is_finished {
      touch(tab, "Keep clipping")
      @rest()
    } else if @dog().standing().size <= 8 {
      touch(tab, "Show the owner")
      @aim = none
      @is_finished = true
    }
    :reload => {
      tab.reload()
      @pasts = @dogs.map(dog => {
        List.filled_by(dog.clipped.size, count => PlainStory {
          ..dog,
          clipped: dog.clipped[..count],
        })
      })

      @aim = none
      @has_report = false
      @hinted = none
    }
    :toggle_order(place) => if not @is_finished {
      touch(tab, order_button(place + 1))
      @orders[@guest] = if @orders[@guest] == place { none } else { place }
      @has_report = false
      @hinted = none
    }
    :ask_for_hint => if not @is_finished and @order() is not none {
      touch(tab, "Hint")
      @hinted = @dog()
    }
    :retitle(typing) => if @is_finished {
      touch(tab, "Retitle")
      tab.type("New title", typing.typed)
      tab.press("enter")
      if typing.is_refused { tab.press("escape") } else { @title = typing.title.map(it => "{it}") }
    }
  }

  if @hinted != @dog() { @hinted = none }
}

fn Visit.expect_order(self, tab: BrowserTab) {
  expect (shown_hint(tab) == "") == (@hinted is none)
  conditions = tab.texts(css(".conditions li"))
  order = @order() else {
    expect conditions == []
    return
  }

  missed = order.missed(@dog())
  names: List<Text> = ["ending", "blame", "haircut", "snips", "length", "tail"]
  expect conditions.map(it => it.starts_with("Met:")) == names.map(it => not missed.has(it))
  expect conditions[0].ends_with(order.ending)
  expect conditions[3].ends_with(" {@dog().clipped.size} of {order.snips} snips used")
}

// Each sentence has its own words, after a link to its real cause and no other.
fn expect_sentences(said: [Text], plain: PlainStory) {
  lines = plain.lines()
  expect said.size == lines.size
  for place, line in lines {
    lead = said[place].strip_suffix("{line.wording.words}.") else panic("wrong: {said[place]}")
    match line.cause {
      none => expect lead == ""
      some(cause) if lines[place - 1].number == cause =>
        expect count_word(lead, "so") == 1 and count_word(lead, "because") == 0
      some(cause) => {
        expect count_linking_words(lead) == 1
        expect lead.ends_with("ecause {plain.story.incidents[cause - 1].gist}, ")
      }
    }
  }
}

// The arrows lead back from the last incident that isn't small talk, all the way to an opening.
fn chain(plain: PlainStory) -> List<(Int, Int)> {
  lines = plain.lines()
  var arrows = List<(Int, Int)>()
  var number = lines.last_where(it => it.wording.slant != :chatter)?.number else return []
  while lines.first_where(it => it.number == number)?.cause is some(cause) {
    arrows.push((cause, number))
    number = cause
  }

  arrows
}

fn Visit.expect_page(self, tab: BrowserTab) {
  dog = @dog()
  lines = dog.lines()
  links = lines.filter(it => it.cause is not none)
  quoted_links = links.count(it => it.number == @aim)
  expect count_linking_words(tab.texts(css("body"))[0]) == links.size + quoted_links
  expect tab.address().contains("&title=") == (@title is not none)
  if @is_finished {
    moral = customers.all()[@guest].morals.first_where(it => it.slant == dog.point())
    pointless = if lines.is_empty() { "A Minute's Silence" } else { "Local Conditions" }
    expect shown_title(tab) == (@title else moral?.title else pointless)
    expect tab.is_visible("It was {dog.point().label}") and marked(tab) == []
    expect tab.count(css(".tuft:not(.fallen)")) == lines.size
    return
  }

  expect standing(tab) == dog.standing() and numbers_in(tab, ".ramble .puff") == dog.standing()
  expect tab.is_visible("Sounds like {dog.point().label}") and has_arrows(tab, "chain", chain(dog))
  expect tab.is_disabled("Undo") == @pasts[@guest].is_empty()
  expect tab.is_disabled("Start over") == dog.clipped.is_empty()
  expect_sentences(tab.texts(css(".ramble .words")), dog)
  @expect_order(tab)
  if @aim is some(number) { return expect_preview(tab, dog, number) }

  expect marked(tab) == [] and tab.count(css(".line-of-story.doomed, .scissors")) == 0
  if @has_report {
    var before = copy dog
    number = before.clipped.pop() else panic("a report follows a cut")
    expect_report(tab, before, number)
  } else {
    expect effects(tab) == [] and tab.count(css(".shifted")) == 0
  }
}

// Reading the page back is the slow part, so the first `unread` steps go without.
fn play(guest: Guest, steps: [Step], unread: Int = 0) -> Visit {
  var visit = Visit { dogs: customers.all().map(it => PlainStory { story: it.story }), guest }
  tab = open_tab("/?story={customers.all()[guest].id}")
  for place, step in steps {
    visit.take_step(tab, step)
    wait(1s)
    if place >= unread { visit.expect_page(tab) }
  }

  visit
}

test "the page keeps to the plain account through any visit" (guest: Guest, steps: Steps) {
  set_time_limit(120s)
  _ = play(guest, steps, unread: steps.size - 1)
}

type Cuts = List<(Guest, u8)> where it.size <= 4

test "a reload loses no cut to any dog" (cuts: Cuts, last: Guest) {
  set_time_limit(120s)
  clipping: List<Step> = cuts.flat_map(((guest, pick)) => [Step.call_in(guest), :tap_twice(pick)])
  steps = clipping + [:call_in(last), :reload]
  _ = play(0, steps + [:call_in(0), :call_in(1), :call_in(2)], unread: steps.size)
}

test "Undo goes back through each dog's own cuts and Start overs, and a reload keeps only the cuts" {
  set_time_limit(120s)
  haircuts: List<Step> = [
    :tap_twice(0), :tap_twice(3), :start_over, :tap_twice(5), :start_over, :tap_twice(1),
  ]
  between = each([Step.escape, :escape], [Step.reload, :escape], [Step.call_in(1), :undo])
  steps = haircuts + [:call_in(1), :tap_twice(2), :start_over] + between + [:call_in(0)]
  _ = play(0, steps + List.filled(7, Step.undo) + [:call_in(1), :undo], unread: steps.size - 1)
}

test "orders and hints keep to it among the other steps" {
  set_time_limit(120s)
  start: List<Step> = [:tap_twice(0), :toggle_order(1), :ask_for_hint]
  rest: List<Step> = each(
    [Step.hover(2), :toggle_order(0), :ask_for_hint, :enter(1), :ask_for_hint, :undo],
    [
      Step.call_in(0), :start_over, :ask_for_hint, :call_in(2), :toggle_order(2), :reload,
      :call_in(0),
    ],
  )

  _ = play(0, start + rest, unread: 2)
}

test "a title lasts through every step but those that end its showing" {
  set_time_limit(120s)
  finishing = List.filled(5, Step.tap_twice(0)) + [:start_over, :undo, :finish_or_resume]
  rest: List<Step> = each(
    [Step.retitle(:too_long), :retitle(:linking), :escape, :call_in(0), :reload, :retitle(:blank)],
    [Step.retitle(:marked_up), :reload, :undo, :tap_twice(0), :finish_or_resume],
    [Step.start_over, :undo, :finish_or_resume, :retitle(:marked_up)],
    [
      Step.finish_or_resume,
      :finish_or_resume,
      :retitle(:untidy),
      :call_in(1),
      :call_in(0),
      :finish_or_resume,
    ],
  )

  steps = finishing + [:retitle(:untidy)] + rest + [:retitle(:untidy)]
  expect play(0, steps, unread: finishing.size).title == "Maud Moves Out"
}

// Generated visits are seldom long enough to finish a tale.
test "and through a long one that finishes a tale, by every kind of step" {
  set_time_limit(120s)
  round: List<Step> = [
    :tap_twice(0), :hover(3), :undo, :enter(0), :tap(2), :call_in(0), :call_in(1), :call_in(2),
  ]
  guest = each(0..3)
  ending: List<Step> = [:call_in(guest), :finish_or_resume, :reload, :finish_or_resume, :escape]
  cuts = List.filled(5, Step.tap_twice(0))
  steps = round + ending + cuts + ending + [:tap(0), :start_over] + cuts + [:finish_or_resume]
  expect play(guest, steps).is_finished
}
