// The page's address, which names the round.
import router
import ./game

// The name that the address has now. As the page loads, that's the round that was asked for.
pub live round_name = router.query("round")

// The address always names the round, so that it can be sent to a friend.
tested claim @round_name == game.name

// After a link with a #, Back and Forward can change the address without loading a page. The round
// on the screen then stays, and the address is put right.
task name_the_address {
  restart on game.name, @round_name

  router.replace("?round={game.name}")
}
