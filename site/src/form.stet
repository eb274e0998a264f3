// Where the continents are chosen, and the names and the message are typed.
import icons { Icon }
import ./address { longest_typing }
import ./card
import ./rules/continents { Continent }
import ./rules/crossing { Crossing }
import ./rules/names { longest_name }

pub view Form() {
  <div class="form">
    <ContinentField
      label="You are in"
      chosen={card.crossing.from}
      on.choose={card.choose(value.before.leaving(value.continent))}
    />
    <button
      class="icon swap"
      aria-label="Swap continents"
      on.click={card.choose(card.crossing.leaving(card.crossing.to))}
    >
      <Icon name={icons.arrow_left_right}/>
    </button>
    <ContinentField
      label="They are in"
      chosen={card.crossing.to}
      on.choose={card.choose(value.before.bound_for(value.continent))}
    />
    <NameField label="Your name" typed={card.typed_sender} on.write={card.name_sender(value)}/>
    <NameField
      label="Their name"
      typed={card.typed_recipient}
      on.write={card.name_recipient(value)}
    />
    <label class="message">
      "Your message"
      <input
        id="message"
        autofocus
        autocomplete="off"
        maxlength={longest_typing}
        placeholder="Type something to them"
        value={card.typed}
        on.input={card.write(value)}
      />
    </label>
  </div>
}

view NameField(label: Str, typed: Str, on.write: Text) {
  <label class="name">
    {label}
    <input
      autocomplete="off"
      maxlength={longest_name}
      placeholder="Optional"
      value={typed}
      on.input={on.write(value)}
    />
  </label>
}

// The arrow keys choose each continent that they pass, even the other end's. So all of a run of
// choices apply to the crossing as it was before the first.
data Choice { continent: Continent, before: Crossing }

view ContinentField(label: Str, chosen: Continent, on.choose: Choice) {
  var before_run: Crossing? = none

  fn choose(continent: Continent) {
    before = @before_run else card.crossing
    @before_run = before
    on.choose(Choice { continent, before })
  }

  <label>
    {label}
    <select
      value={chosen}
      on.change={choose(value)}
      on.blur={@before_run = none}
      on.pointerdown={@before_run = none}
    >
      for continent in Continent.all {
        <option value={continent.name}>{continent.title}</option>
      }
    </select>
  </label>
}
