// The first screen, which lists the tunes.
import ../../src/account
import ../../src/tower
import ../../src/tunes
import ./family_home { FamilyHome }
import ./layout { Shell }
import ./player_home { PlayerHome }

view HomeScreen() at "/" in Shell {
  live listed = await Server.tunes.list()
  live bells = await Server.tower.bells()
  live is_player = await Server.account.is_player()

  if @is_player {
    <PlayerHome listed={@listed} has_bells={@bells.size > 0}/>
  } else {
    <FamilyHome listed={@listed}/>
  }
}
