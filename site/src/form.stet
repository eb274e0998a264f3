// Where the continents are chosen and the message is typed.
import icons { Icon }
import ./address { longest_typing }
import ./card
import ./rules/continents { Continent }

pub view Form() {
  <div class="form">
    <ContinentField
      label="You are in"
      chosen={card.crossing.from}
      on.choose={card.choose(card.crossing.leaving(value))}
    />
    <button
      class="icon swap"
      aria-label="Swap continents"
      on.click={card.choose(card.crossing.leaving(card.crossing.to))}
    >
      <Icon name={icons.arrow_left_right}/>
    </button>
    <ContinentField
      label="They are in"
      chosen={card.crossing.to}
      on.choose={card.choose(card.crossing.bound_for(value))}
    />
    <label class="message">
      "Your message"
      <input
        id="message"
        autofocus
        autocomplete="off"
        maxlength={longest_typing}
        placeholder="Type something to them"
        value={card.typed}
        on.input={card.write(value)}
      />
    </label>
  </div>
}

view ContinentField(label: Str, chosen: Continent, on.choose: Continent) {
  <label>
    {label}
    <select value={chosen} on.change={on.choose(value)}>
      for continent in Continent.all {
        <option value={continent.name}>{continent.title}</option>
      }
    </select>
  </label>
}
