// The tools, of which one is in hand.
import ../board/machine_sprites { GateSprite, ShuttleSprite, TreeSprite }
import ../board/samples
import ../board/star { StarSprite }
import ../board/tile { Tile }
import ../board/twin { TwinSprite }
import ../keyboard
import ../rules/edits { Tool }
import ./bench
import ./plan { Space }

pub view Palette() {
  <div class="palette" role="group" aria-label="Tools">
    for tool in Tool.all {
      shortcut = keyboard.key_for(tool).upper_ascii()
      <button
        class="plain"
        aria-label={tool.label}
        aria-pressed={tool == bench.tool}
        aria-keyshortcuts={shortcut}
        on.click={bench.choose(tool)}
      >
        <svg viewBox="-50 -50 100 100" aria-hidden="true"><Picture tool={tool}/></svg>
        {tool.label}
        <kbd>{shortcut}</kbd>
      </button>
    }
  </div>
}

view Picture(tool: Tool) {
  match tool {
    :deck => <Tile rate={4}/>
    :space => <Space/>
    :remove => <path class="cross" d="M-24 -24L24 24M24 -24L-24 24"/>
    :castor => <TwinSprite who={:castor} twin={samples.twin}/>
    :pollux => <TwinSprite who={:pollux} twin={samples.twin}/>
    :dwarf => <StarSprite kind={:dwarf}/>
    :giant => <StarSprite kind={:giant}/>
    :neutron => <StarSprite kind={:neutron}/>
    :gate => <GateSprite gate={samples.shut_gate}/>
    :shuttle => <ShuttleSprite shuttle={samples.shuttle}/>
    :tree => <TreeSprite tree={samples.ripe_tree}/>
  }
}
