// What each friend asks for, and how they vote.
import icons { Icon }
import ./advice { as_anchored }
import ./clock { hour_text }
import ./coves { Comfort, Cove }
import ./crew { Seat }
import ./planner
import ./wording

pub view CrewSettings() {
  <section aria-labelledby="crew-title">
    <h2 id="crew-title">"The crew " <small>"and what each must have"</small></h2>
    for seat in 0..crew.size { <Wishes seat={seat}/> }
  </section>
}

view Wishes(seat: Seat) {
  live friend = planner.current.crew[seat]
  live name = crew.name_of(planner.current.crew, seat)

  <div class="friend">
    <input
      aria-label="Friend {seat + 1}'s name"
      placeholder="Friend {seat + 1}"
      maxlength="16"
      value={@friend.name}
      on.input={planner.rename(seat, value)}
    />
    <select
      aria-label="How far {@name} will sail"
      value={@friend.furthest}
      on.change={planner.set_furthest(seat, value)}
    >
      for distance in 10..=30 by 5 {
        <option value={distance}>"Within {wording.miles(distance)}"</option>
      }
    </select>
    <div class="toggles">
      for comfort in Comfort.all {
        <button
          aria-label="{@name} wants {comfort.phrase}"
          aria-pressed={@friend.wants.has(comfort)}
          on.click={planner.toggle_want(seat, comfort)}
        >
          {comfort.label}
        </button>
      }
    </div>
  </div>
}

pub view Votes(cove: Cove) {
  <div class="toggles votes">
    <span>"Votes"</span>
    for seat, friend in planner.current.crew key seat {
      name = crew.name_of(planner.current.crew, seat)
      <button
        aria-label="{name} votes for {cove.title}"
        aria-pressed={friend.votes.has(cove)}
        on.click={planner.toggle_vote(seat, cove)}
      >
        {name}
      </button>
    }
  </div>
}

// This always takes the same room, so that a fourth vote doesn't move the buttons below it.
pub view Agreement() {
  <div class="agreement" class.agreed={planner.agreed is not none} role="status">
    <Icon name={icons.anchor}/>
    <p data-longest="Anchor at 00:00 on 149 m of chain, and no more.">
      if planner.agreed is some(cove) {
        <strong>"Agreed: {cove.title}"</strong>
        chain = wording.chain_advised(as_anchored(planner.current, cove).advice)
        <span>"Anchor at {hour_text(planner.current.stay.arrive)} on {chain}."</span>
      } else if planner.list.kept.is_empty() {
        <strong>"Nothing to vote on"</strong>
        <span>"No cove passes every hour."</span>
      } else {
        <strong>"Not agreed yet"</strong>
        <span>"Each of you, vote for every cove you'd take."</span>
      }
    </p>
  </div>
}
