import text_search
import widgets/combobox { Combobox }

const most_suggestions = 50

// A field for any text, which offers the choices that match what's been typed.
pub view SuggestingField(label: Str, text: Str, choices: List<Text>, on.enter: Text, ...Combobox) {
  live words = text.words().list().map(word => Text(word))
  live matching = choices.filter(choice => @words.all(word => text_search.contains(choice, word)))

  <div>
    <label>
      {label}
      <Combobox
        text={text}
        options={@matching[..min(@matching.size, most_suggestions)]}
        no_options=""
        on.input={on.enter(value)}
        on.pick={on.enter(value)}
        ...
      >
        view row(choice) { {choice} }
      </Combobox>
    </label>
  </div>
}
