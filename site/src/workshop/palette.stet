// The tools, of which one is in hand.
import ../board/machine_sprites { GateSprite, ShuttleSprite, TreeSprite }
import ../board/star { StarSprite }
import ../board/tile { Tile }
import ../board/twin { TwinSprite }
import ../keyboard
import ../rules/edits { Tool }
import ../rules/grid { Square }
import ../rules/machines { Gate, Shuttle, Tree }
import ../rules/world { Twin }
import ./bench
import ./plan { Space }

pub view Palette() {
  <div class="palette" role="group" aria-label="Tools">
    for tool in Tool.all {
      shortcut = keyboard.key_for(tool).upper_ascii()
      <button
        class="plain"
        aria-label={tool.label}
        aria-pressed={tool == bench.tool}
        aria-keyshortcuts={shortcut}
        on.click={bench.choose(tool)}
      >
        <svg viewBox="-50 -50 100 100" aria-hidden="true"><Picture tool={tool}/></svg>
        {tool.label}
        <kbd>{shortcut}</kbd>
      </button>
    }
  </div>
}

view Picture(tool: Tool) {
  square = Square(0, 0)

  match tool {
    :deck => <Tile rate={4}/>
    :space => <Space/>
    :remove => <path class="cross" d="M-24 -24L24 24M24 -24L-24 24"/>
    :castor => <TwinSprite who={:castor} twin={Twin { square }}/>
    :pollux => <TwinSprite who={:pollux} twin={Twin { square }}/>
    :dwarf => <StarSprite kind={:dwarf}/>
    :giant => <StarSprite kind={:giant}/>
    :neutron => <StarSprite kind={:neutron}/>
    :gate => <GateSprite gate={Gate { square, shut_for: 1, open_for: 1 }}/>
    :shuttle => <ShuttleSprite
      shuttle={Shuttle { dock: square, heading: :right, reach: 1, pace: 4 }}
    />
    :tree => <TreeSprite tree={Tree { square, ripe_at: 1, clock: 1 }}/>
  }
}
