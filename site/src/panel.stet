// The side panel on a day of swimming: how the seals are, and what the night will bring.
import icons { Icon }
import ./caption
import ./endings
import ./orders
import ./rules/fat { most_fat }
import ./rules/forecast
import ./rules/game { Game, gale_every }
import ./rules/offer
import ./save
import ./words

pub view Day(game: Game) {
  <section class="day">
    <div class="heading">
      <h2 id="day">"Day {game.day} of {game.last_day()}"</h2>
      <span>
        if game.season == :alone { "Its first winter" } else { "The nursing winter" }
      </span>
    </div>
    <div class="calendar" aria-hidden="true">
      for day in 1..=game.last_day() {
        is_gale = game.season == :nursing and day % gale_every == 0 and day < game.last_day()
        <i class.past={day < game.day} class.today={day == game.day} class.gale={is_gale}></i>
      }
    </div>
  </section>
}

pub view Seals(game: Game) {
  live planned = if caption.aim is some(hole) { offer.offer(save.game, hole).cost() } else { 0 }

  <section class="seals">
    <div id="strength" class="gauge strength">
      <span>"Strength today"</span>
      <b>"{game.strength}"</b>
      <Pips count={game.strength} most={game.full_strength()} spending={@planned}/>
    </div>
    if game.season == :alone {
      <Fat label="Its fat" fat={game.pup_fat} breath={game.pup.breath} is_pup/>
    } else {
      <Fat label="Her fat" fat={game.mother_fat} breath={game.mother.breath}/>
      <Fat label="Pup's fat" fat={game.pup_fat} breath={game.pup.breath} is_pup/>
    }
    <p id="pups-map" class="pups-map"><Icon name={icons.waypoints}/>{words.map_size(game)}</p>
  </section>
}

view Fat(label: Str, fat: Int, breath: Int, is_pup: Bool = false) {
  <div class="gauge" class.pup={is_pup} class.mother={not is_pup} class.low={fat <= 2}>
    <span>{label}</span>
    <b>"{fat}"</b>
    <small>"breath {breath} m"</small>
    <Pips count={fat} most={most_fat}/>
  </div>
}

view Pips(count: Int, most: Int, spending: Int = 0) {
  <div class="pips" aria-hidden="true">
    for pip in 0..most {
      <i class.full={pip < count} class.spending={count - spending <= pip < count}></i>
    }
  </div>
}

// A forecast for each way to end the day. If there are two, the ice that they share is said once.
pub view Tonight(game: Game) {
  live forecasts = orders.beds.filter_map(bed => orders.forecast_for(bed.order))
  live has_choice = @forecasts.size > 1
  live shared = if @has_choice { forecast.lost_in_all(@forecasts) } else { [] }

  <section class="tonight">
    <h3>"If the day ends now"</h3>
    <div id="tonight" class="forecasts">
      for bed in orders.beds {
        said = orders.forecast_for(bed.order) else continue
        lost = said.lost.filter(hole => not @shared.has(hole))
        <section>
          <h4>{bed.label}</h4>
          <ul>
            if endings.warning(said.ending) is some(warning) {
              <li class="fatal"><Icon name={icons.triangle_alert}/>{warning}</li>
            }
            <li><Icon name={icons.moon}/>{words.fat_overnight(said)}</li>
            if game.has_bear() {
              <li class="bear"><Icon name={icons.paw_print}/>{words.bear_overnight(game, said)}</li>
            }
            <Ice game={game} lost={lost} is_gale={game.is_gale_tonight() and not @has_choice}/>
          </ul>
        </section>
      }
      if @has_choice and (game.is_gale_tonight() or not @shared.is_empty()) {
        <section>
          <h4>"Either way"</h4>
          <ul><Ice game={game} lost={@shared} is_gale={game.is_gale_tonight()}/></ul>
        </section>
      }
    </div>
  </section>
}

view Ice(game: Game, lost: [Int], is_gale: Bool) {
  if not lost.is_empty() {
    <li class="loss">
      <Icon name={icons.snowflake}/>"{words.listed(game, lost)} will freeze shut."
    </li>
  }
  if is_gale {
    <li><Icon name={icons.wind}/>"A gale will widen the gaps, and open a crack."</li>
  }
}
