// Shows how many turns are in the cord, and where they are.
import icons { Icon }

import ./play
import ./spiral { piece_count }

// A number of tenths, with its sign.
fn signed(tenths: Int) -> Text {
  sign = if tenths > 0 { "+" } else if tenths < 0 { "−" } else { "" }
  "{sign}{tenths.abs() / 10}.{tenths.abs() % 10}"
}

fn counted_coils(tenths: Int) -> Text {
  if tenths % 10 == 0 { return (tenths / 10).with_noun("coil", "coils") }
  "{tenths / 10}.{tenths % 10} coils"
}

live is_fixed = play.is_held and play.cord.winding.lag() == 0
live total = total_figure(play.tally.total, @is_fixed)

fn total_figure(tenths: Int, is_whole: Bool) -> Text {
  figure = signed(tenths)
  if is_whole { figure.strip_suffix(".0") else figure } else { figure }
}

// The ledger's figures in one row, for a window that has no room for it beside the stage.
pub view Summary() {
  <dl class="summary">
    <div class="turns"><dt>"Turns"</dt><dd>{@total}</dd></div>
    <div><dt>"Twist"</dt><dd>{signed(play.tally.twist)}</dd></div>
    <div><dt>"Braids"</dt><dd>{signed(play.tally.braids)}</dd></div>
    <div><dt>"Reversed coils"</dt><dd>{signed(play.tally.reversed)}</dd></div>
  </dl>
}

pub view Ledger() {
  <section class="ledger" aria-label="Turns in the cord">
    <header>
      <div>
        <h2>"Turns in the cord"</h2>
        <p class="grip">
          <Icon name={if @is_fixed { icons.lock } else { icons.lock_open }}/>
          if @is_fixed {
            "Fixed while held"
          } else if play.is_held {
            "Twirling"
          } else {
            "Free to spin"
          }
        </p>
      </div>
      <p class="total">{@total}</p>
    </header>
    <dl>
      <Share name="Twist" tenths={play.tally.twist}/>
      <Share name="Braids" tenths={play.tally.braids}/>
      <Share name="Reversed coils" tenths={play.tally.reversed} class="reversed"/>
    </dl>
    <Strip/>
    <p class="note">"Each reversed coil holds two turns."</p>
  </section>
}

// The bar runs left or right from its middle, and is full at twelve turns.
view Share(name: Str, tenths: Int, ...div) {
  live width = F64(min(tenths.abs(), 120)) * 50.0 / 120.0

  <div ...>
    <dt>{name}</dt>
    <dd class="bar" aria-hidden="true">
      <span
        style.left="{if tenths < 0 { 50.0 - @width } else { 50.0 }}%"
        style.width="{@width}%"
      ></span>
    </dd>
    <dd class="figure">{signed(tenths)}</dd>
  </div>
}

// The cord laid out from the phone to the receiver, to show kinks that a braid has hidden.
view Strip() {
  live stretches = play.cord.winding.spiral.stretches()
  live reversed_coils = play.cord.winding.reversed_coils()

  <div class="strip">
    <p>
      {if play.kinks.is_empty() { "No kinks" } else { play.kinks.size.with_noun("kink", "kinks") }}
    </p>
    if @reversed_coils > 0 {
      <p class="coils">"{counted_coils(@reversed_coils)} reversed"</p>
    }
    <svg viewBox="-20 -20 {piece_count + 40} 40" aria-hidden="true">
      for i, stretch in @stretches key i {
        <line class={stretch.handedness.name} x1={stretch.from} x2={stretch.to}/>
      }
      for i, kink in play.kinks key i { <circle cx={kink} r="15"/> }
    </svg>
  </div>
}
