// The first screen, which lists the tunes.
import ../../src/tunes
import ./family_home { FamilyHome }
import ./layout { Shell }

view HomeScreen() at "/" in Shell {
  live listed = await Server.tunes.list()

  <FamilyHome listed={@listed}/>
}
