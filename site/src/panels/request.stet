// The gap that's asked for, the twins' ages, and how far those are from it.
import ../board/twin { Portrait }
import ../rules/world { Who, World }
import ../words
import ./meet_with { MeetWith }

pub view Request(world: World, selected: Who, on.select: Who) {
  <section class="panel">
    <h3>"The request"</h3>
    <MeetWith gap={world.requested_gap}/>
    <div class="twins">
      for who in Who.all {
        <TwinCard world={world} who={who} aria-pressed={who == selected} on.click={on.select(who)}/>
      }
    </div>
    <p class="advice" class.exact={world.gap() == world.requested_gap}>{words.advice(world)}</p>
  </section>
}

view TwinCard(world: World, who: Who, ...button) {
  twin = world.twin(who)
  <button class="plain {who.name}" ...>
    <Portrait who={who} twin={twin}/>
    <span class="name">{who.label}</span>
    <span class="age">"{twin.clock}"</span>
    <small>"rate here: {world.rate_at(twin.square)}"</small>
  </button>
}
