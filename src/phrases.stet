// The booklet's own sentences. Volunteers translate them in the catalog, so that a new language
// needs no change to the program.

pub table Phrase | german: Str {
  title          | "Ihr Weg durch die Ämter"
  intro          | "Machen Sie die Besuche in dieser Reihenfolge. Packen Sie vorher alles ein, was auf der Liste steht."
  goals          | "Diese Papiere haben Sie am Ende"
  open           | "Noch offen"
  advice         | "Für diese Papiere haben wir noch keinen Weg gefunden. Bitte sprechen Sie mit Ihrer Beratung, bevor Sie ein Original abgeben."
  overview       | "Ihre Besuche"
  idle           | "Zurzeit ist kein Besuch geplant."
  awaited        | "Darauf warten Sie noch"
  visit          | "Besuch"
  bring          | "Bitte mitbringen"
  nothing        | "Sie müssen keine Papiere mitbringen."
  kept           | "Wird dort einbehalten"
  wait           | "Gehen Sie erst hin, wenn dies mit der Post gekommen ist"
  requested      | "Beantragt bei Besuch"
  earlier        | "Schon früher beantragt"
  tasks          | "Das erledigen Sie dort"
  household      | "Einmal für den ganzen Haushalt"
  people         | "Für"
  surrender      | "Sie geben ab"
  receive        | "Sie erhalten"
  post           | "Später kommt mit der Post"
}
