// The draft's title and numbers. A field makes its edit at Enter, or when it's left.
import unicode
import ../panels/meet_with { MeetWith }
import ../rules/design { Setting }
import ../rules/draft { Draft, is_title, longest_title }
import ../rules/grid { Direction }
import ../rules/machines { Gate, Shuttle, Tree }
import ../rules/world { Who }
import ../words { lettered }
import ./bench

pub view Settings() {
  drawn = bench.current.design
  (columns, rows) = (drawn.decks.width(), drawn.decks.height())

  <section class="panel">
    <h3>"The request"</h3>
    <MeetWith gap={drawn.gap}/>
    <div class="fields">
      <Number
        label="Castor older by"
        setting={:gap}
        number={drawn.gap}
        on.set={bench.apply(:gap(value))}
      />
      for who in Who.all {
        <Number
          label="{who.label}'s age"
          setting={:clock}
          number={drawn.ages.of(who)}
          on.set={bench.apply(:age(who, value))}
        />
      }
    </div>
    <p class="note">"A gap below 0 makes Pollux the older."</p>
  </section>
  <section class="panel">
    <h3>"The board"</h3>
    <div class="fields titled">
      <Title/>
      <Number
        label="Columns"
        setting={:columns}
        number={columns}
        on.set={bench.apply(:resize(value, rows))}
      />
      <Number
        label="Rows"
        setting={:rows}
        number={rows}
        on.set={bench.apply(:resize(columns, value))}
      />
    </div>
  </section>
  <section class="panel">
    <h3>"Machines"</h3>
    if drawn.machine_count() == 0 {
      <p class="none">"Place a gate, a shuttle or a tree, and set its times here."</p>
    }
    for i, gate in drawn.gates key i {
      <GateFields name={lettered("Gate", i, drawn.gates.size)} gate={gate}/>
    }
    for i, shuttle in drawn.shuttles key i {
      <ShuttleFields name={lettered("Shuttle", i, drawn.shuttles.size)} shuttle={shuttle}/>
    }
    for i, tree in drawn.trees key i {
      <TreeFields name={lettered("Tree", i, drawn.trees.size)} tree={tree}/>
    }
  </section>
}

view GateFields(name: Str, gate: Gate) {
  <Fields name={name}>
    <Number
      label="Shut for"
      setting={:gate_time}
      number={gate.shut_for}
      on.set={bench.apply(:gate(Gate { ..gate, shut_for: value }))}
    />
    <Number
      label="Open for"
      setting={:gate_time}
      number={gate.open_for}
      on.set={bench.apply(:gate(Gate { ..gate, open_for: value }))}
    />
    <Number
      label="Clock"
      setting={:clock}
      number={gate.clock}
      on.set={bench.apply(:gate(Gate { ..gate, clock: value }))}
    />
  </Fields>
}

view ShuttleFields(name: Str, shuttle: Shuttle) {
  <Fields name={name}>
    <label>
      "Heading"
      <select
        value={shuttle.heading}
        on.change={bench.apply(:shuttle(Shuttle { ..shuttle, heading: value }))}
      >
        for direction in Direction.all { <option value={direction.name}>{direction.name}</option> }
      </select>
    </label>
    <Number
      label="Reach"
      setting={:reach}
      number={shuttle.reach}
      on.set={bench.apply(:shuttle(Shuttle { ..shuttle, reach: value }))}
    />
    <Number
      label="Pace"
      setting={:pace}
      number={shuttle.pace}
      on.set={bench.apply(:shuttle(Shuttle { ..shuttle, pace: value }))}
    />
    <Number
      label="Clock"
      setting={:clock}
      number={shuttle.clock}
      on.set={bench.apply(:shuttle(Shuttle { ..shuttle, clock: value }))}
    />
  </Fields>
}

view TreeFields(name: Str, tree: Tree) {
  <Fields name={name}>
    <Number
      label="Ripens at"
      setting={:ripening}
      number={tree.ripe_at}
      on.set={bench.apply(:tree(Tree { ..tree, ripe_at: value }))}
    />
    <Number
      label="Clock"
      setting={:clock}
      number={tree.clock}
      on.set={bench.apply(:tree(Tree { ..tree, clock: value }))}
    />
  </Fields>
}

view Fields(name: Str, children: view()) {
  <div class="machine" role="group" aria-label={name}>
    <h4>{name}</h4>
    <div class="fields">children()</div>
  </div>
}

view Number(label: Str, setting: Setting, number: Int, on.set: Int) {
  var was_refused = false

  <label>
    {label}
    <input
      type="number"
      aria-label={label}
      min={setting.least}
      max={setting.most}
      value={number}
      on.change={
        @was_refused = not setting.allows(value)
        if not @was_refused { on.set(value) }
      }
      on.focus={@was_refused = false}
    />
    if @was_refused {
      <small role="alert">"Use {setting.least} to {setting.most}."</small>
    }
  </label>
}

view Title() {
  var was_refused = false

  <label>
    "Title"
    <input
      aria-label="Title"
      value={bench.current.title}
      on.change={
        title = unicode.trim(value)
        @was_refused = not is_title(title)
        if not @was_refused { bench.replace_with(Draft { ..bench.current, title }) }
      }
      on.focus={@was_refused = false}
    />
    if @was_refused {
      <small role="alert">"Use 1 to {longest_title} characters."</small>
    }
  </label>
}
