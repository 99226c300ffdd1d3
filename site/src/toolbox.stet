// The pens, and a count of what they've built.
import icons { Icon }
import ./hand { Tool }
import ./plan

pub view Pens() {
  <div class="pens" role="group" aria-label="Tools">
    for tool in Tool.all {
      <button
        class="plain tool {tool.name}"
        aria-label={tool.label}
        aria-pressed={hand.tool == tool}
        on.click={hand.pick(tool)}
      >
        match tool {
          :landmark => <svg class="swatch" viewBox="-160 -175 320 336" aria-hidden="true">
            <use href="#landmark-school" transform="rotate(90)"/>
          </svg>
          :eraser => <Icon name={icons.eraser}/>
          :mover => <Icon name={icons.hand}/>
          else => <Swatch/>
        }
        <span>
          <b>{tool.label}</b> if purpose(tool) is some(text) { <small>{text}</small> }
        </span>
      </button>
    }
  </div>
}

table purpose(tool: Tool) -> Str? {
  :lane     => "Slow, with houses"
  :avenue   => "Quicker, with shops"
  :highway  => "Fastest, with bridges"
  :landmark => "Schools and more"
  else      => none
}

const squiggle = "M6 30C22 32 22 12 46 12"

view Swatch() {
  <svg class="swatch" viewBox="6 0 40 42" aria-hidden="true">
    <path class="swatch-road" d={squiggle}/>
    <path class="swatch-line" d={squiggle}/>
  </svg>
}

pub view Census() {
  <dl class="figures" id="census">
    <div><dt>"Houses"</dt><dd>{plan.built.lots.size}</dd></div>
    <div><dt>"Crossings"</dt><dd>{plan.built.network.count(:crossing)}</dd></div>
    <div><dt>"Roundabouts"</dt><dd>{plan.built.network.count(:roundabout)}</dd></div>
    <div><dt>"Bridges"</dt><dd>{plan.built.network.count(:bridge)}</dd></div>
  </dl>
}
