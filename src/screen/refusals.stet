// Why an order wasn't carried out, including a restoration that has yet to be confirmed.
import ../memo { Place }
import ../prose { in_dabs, paragraph }
import ../reign {
  CoaxRefusal, Peril, Reign, Remedy, RemedyRefusal, VowRefusal, dabs_to_coax, revolt_cost,
}

pub const unknown_word = "The clerks can't tell which word you mean. Name it as it is now read.\n"

fn shortage(reign: Reign, price: Int) -> Text {
  "That takes {in_dabs(price)}, and you have {reign.dabs}. More is issued each spring."
}

pub fn of_remedy(reign: Reign, remedy: Remedy, place: Place, reason: RemedyRefusal) -> Text {
  name = reign.memo.spelling(place)
  paragraph(match reason {
    :not_damaged if reign.memo.word(place).is_error() =>
      "'{name}' is wrong, but not damaged. To undo the error, type 'restore {name}'."
    :not_damaged => "'{name}' is not damaged."
    :not_an_error => "'{name}' is already the Founder's word."
    :too_little_fluid => shortage(reign, remedy.dabs)
  })
}

pub fn of_vow(reason: VowRefusal) -> Text {
  match reason {
    :already_vowed(creed) => "You are already vowed to {creed.title}.\n"
    :too_late => "It is too late to keep a vow.\n"
  }
}

pub fn of_coax(reign: Reign, place: Place, reason: CoaxRefusal) -> Text {
  name = reign.memo.spelling(place)
  paragraph(match reason {
    :sacred => "'{name}' is sacred, and you dare not smudge it."
    :damaged => "'{name}' is already damaged."
    :no_look_alike => "No clerk would take '{name}' for that. Type 'paths {name}'."
    :too_late => "It is too late for a word to turn."
    :already_coaxed => "You have already coaxed a word in this age."
    :too_little_fluid => shortage(reign, dabs_to_coax)
  })
}

// What a warning adds if the reign wouldn't outlast the revolt and its season.
fn doom(peril: Peril) -> Str {
  claim result.is_empty() == (peril is :bearable)

  match peril {
    :bearable => ""
    :fatal_at_once => ", which will end your reign"
    :fatal_this_season => ", and this season would then end your reign"
  }
}

pub fn revolt_warning(name: Str, peril: Peril) -> Text {
  paragraph(
    "'{name}' is sacred. To restore it means revolt: loyalty -{revolt_cost}{doom(peril)}. "
      + "If you are sure, type 'restore {name} anyway'."
  )
}
