// What each machine is doing, and where its clock is in its cycle.
import ../board/machine_sprites { GateSprite, ShuttleSprite, TreeSprite }
import ../rules/machines { Gate, Shuttle, Tree }
import ../rules/world { World }
import ../words { lettered, ticks }

pub view Timetable(world: World) {
  if world.gates.is_empty() and world.shuttles.is_empty() and world.trees.is_empty() { return }

  <section class="panel">
    <h3>"Timetable"</h3>
    <ul>
      for i, gate in world.gates key i {
        <GateEntry
          name={lettered("Gate", i, world.gates.size)}
          gate={gate}
          rate={world.rate_at(gate.square)}
        />
      }
      for i, shuttle in world.shuttles key i {
        <ShuttleEntry
          name={lettered("Shuttle", i, world.shuttles.size)}
          shuttle={shuttle}
          rate={world.rate_at(shuttle.square())}
        />
      }
      for i, tree in world.trees key i {
        <TreeEntry
          name={lettered("Fruit", i, world.trees.size)}
          tree={tree}
          rate={world.rate_at(tree.square)}
        />
      }
    </ul>
  </section>
}

view GateEntry(name: Str, gate: Gate, rate: Int) {
  change = if gate.is_open() { "shuts" } else { "opens" }

  <Entry news="{name} {change} in {ticks(gate.ticks_to_change())}" clock={gate.clock} rate={rate}>
    view picture() { <GateSprite gate={gate}/> }
    <Strip length={gate.cycle()} now={gate.phase()} ready_from={gate.shut_for}/>
  </Entry>
}

view ShuttleEntry(name: Str, shuttle: Shuttle, rate: Int) {
  <Entry
    news="{name} moves in {ticks(shuttle.ticks_to_advance())}"
    clock={shuttle.clock}
    rate={rate}
  >
    view picture() { <ShuttleSprite shuttle={shuttle}/> }
    <Strip
      length={shuttle.pace + 1}
      now={shuttle.pace - shuttle.ticks_to_advance()}
      ready_from={shuttle.pace}
    />
  </Entry>
}

view TreeEntry(name: Str, tree: Tree, rate: Int) {
  news = if tree.is_ripe() {
    "{name} is ripe"
  } else {
    "{name} ripens in {ticks(tree.ticks_to_ripen())}"
  }

  <Entry news={news} clock={tree.clock} rate={rate}>
    view picture() { <TreeSprite tree={tree}/> }
    <Strip
      length={tree.ripe_at + 1}
      now={tree.ripe_at - tree.ticks_to_ripen()}
      ready_from={tree.ripe_at}
    />
  </Entry>
}

view Entry(news: Str, clock: Int, rate: Int, picture: view(), children: view()) {
  <li>
    <svg viewBox="-50 -50 100 100" aria-hidden="true">picture()</svg>
    <strong>{news}</strong>
    <small class.stopped={rate == 0}>"clock {clock}, rate {rate}"</small>
    children()
  </li>
}

// This has a mark for each tick. Those from `ready_from` on are the ones worth waiting for.
view Strip(length: Int, now: Int, ready_from: Int) {
  <div class="strip" class.long={length > 50} aria-hidden="true">
    for tick in 0..length {
      <span class.ready={tick >= ready_from} class.now={tick == now}></span>
    }
  </div>
}
