// The rules, as the player reads them.
import icons { Icon }
import widgets/dialog
import ./keyboard
import ./rules/call { farthest_middling, farthest_near }
import ./rules/curtain { curtain_range, curtain_turns }
import ./rules/listing { last_sea }

pub view Help(on.close) {
  <dialog.Dialog aria-label="How to hunt" on.close={on.close()}>
    <header>
      <h2>"How to hunt"</h2>
      <button class="ghost icon" aria-label="Close" on.click={on.close()}>
        <Icon name={icons.x}/>
      </button>
    </header>
    <p>
      "One school of herring hides in one cell. The glowing cloud is every cell that it could be "
      "in. Shrink the cloud, corner the school, and lunge before your breath runs out."
    </p>
    <Rules/>
    <details>
      <summary>"Keys"</summary>
      <keyboard.KeyList/>
      <p>"Enter or Space picks the cell that you've aimed at."</p>
    </details>
  </dialog.Dialog>
}

view Rules() {
  <dl class="rules">
    <Rule title="Call" icon={icons.radio}>
      "The echo is " <b class="echo-near">"near"</b> " up to {farthest_near} steps, "
      <b class="echo-middling">"middling"</b> " up to {farthest_middling}, and "
      <b class="echo-far">"far"</b> " beyond, counting straight through rock. "
      "Then the school takes fright. It takes a turn."
    </Rule>
    <Rule title="Their fright" icon={icons.arrow_right}>
      "They flee one step farther from you, by the most direct way that's open. A tie goes to the "
      "first way clockwise from north. If no way is open, they're cornered, and stay."
    </Rule>
    <Rule title="Swim" icon={icons.navigation}>
      "Glide up to two steps through water. It takes a turn, and doesn't startle them, even if "
      "you pass right underneath. Curtains don't stop you."
    </Rule>
    <Rule title="Curtain" icon={icons.bubbles}>
      "Blow an arc of bubbles behind a cell up to {curtain_range} steps away. Herring never cross "
      "it. It takes no turn, and stands for your next {curtain_turns}."
    </Rule>
    <Rule title="Lunge" icon={icons.fish}>
      "Strike a cornered cell that's within one swim. It takes a turn and ends the hunt, hit or "
      "miss, and then you see their real trail."
    </Rule>
    <Rule title="The deep" icon={icons.hexagon}>
      "A school that flees into a " <b class="deep">"red"</b> " cell dives, and is lost. "
      "You can't swim there."
    </Rule>
    <Rule title="The seas" icon={icons.map}>
      "Hunts has {last_sea} numbered seas, and a new one is today's each day. Every one can be won "
      "for sure within par, if you use your curtains well."
    </Rule>
    <Rule title="The streak" icon={icons.flame}>
      "Win a day by catching the school in its sea with no hint, in a hunt begun that day. Retries "
      "and gambles count. Your streak is the days that you've won in a row."
    </Rule>
  </dl>
}

view Rule(title: Str, icon: icons.Drawing, children: view()) {
  <div>
    <dt><Icon name={icon}/>{title}</dt>
    <dd>children()</dd>
  </div>
}

// A key to the marks on the cloud.
pub view Legend() {
  <ul class="legend">
    <li><Icon name={icons.hexagon}/>"A cell's color is the echo that it would give."</li>
    <li><Icon name={icons.arrow_right}/>"An arrow is where a call would send them."</li>
    <li><Icon name={icons.circle}/>"A ring means that they'd be cornered."</li>
  </ul>
}
