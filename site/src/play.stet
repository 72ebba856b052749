// The game in progress, which is saved in the browser after every turn.
import storage
import ./rules/fjord { Fjord }
import ./rules/journal { Journal }

const first_seed = 1

live saved = storage.slot("winter", Journal { seed: first_seed })

live seed = @saved.value.seed
pub live fjord = Fjord.from_seed(@seed)
pub live game = @saved.value.game()
