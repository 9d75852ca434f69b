# Forwarding orders that chain

`forward` simulates sorting stations that take moves, stays and cancellations offline, and exchange
them over a network with losses and crashes. For each letter, it prints where it goes and why, or
holds it for a supervisor.

    stet build
    tmp/main examples/holidays.txt
    tmp/main examples/holidays.txt --seed 7 --loss 60 --crashes 30

Here are two of that example's letters. `--help` lists the network's options.

    Letter for Ann at 1 Elm St, sorted on 2027-12-20
      north, south, harbor: DELIVER to Ski Lodge
        From 1 Elm St:
          F1 (the Rivera household moves to 9 Oak Ave on 2027-03-01): followed
        From 9 Oak Ave:
          F2 (Ann stays at Ski Lodge from 2027-12-18 through 2027-12-27): followed
        From Ski Lodge: no orders

    Letter for Dagny at 2 Mill Way, sorted on 2027-12-20
      north, south, harbor: HOLD for a supervisor: orders F5, F6 form a loop that dates can't resolve
        From 2 Mill Way:
          F5 (the Lindqvist household moves to 5 Fen Ct on 2027-06-01): followed
        From 5 Fen Ct:
          F6 (the Lindqvist household moves to 2 Mill Way on 2027-06-01): followed

## Scenarios
A scenario is a file, or standard input, with a command on each line. Quote a word that has spaces
or an apostrophe, write dates as 2027-12-24, and begin a comment with `#`.

| Command | What it does |
|-|-|
| `stations NAME...` | Names the stations. |
| `household NAME RESIDENT...` | Names a household and its members. |
| `at STATION move NUMBER for WHO from ADDRESS to ADDRESS on DATE` | Enters a permanent move. WHO is a resident or a household, and NUMBER is the form's, such as F1. |
| `at STATION stay NUMBER for WHO from ADDRESS to ADDRESS on DATE through DATE` | Enters a temporary stay, which includes both days. |
| `at STATION cancel NUMBER` | Cancels an order, which this station needn't have seen. |
| `offline STATION...`, `online STATION...` | Cuts off or reconnects stations. Their counters keep working. |
| `crash STATION...`, `restart STATION...` | Stops or starts stations. They keep their disks and lose their memory. |
| `run ROUNDS` | Runs the network. Nothing is exchanged except by this and `settle`. |
| `settle` | Runs it until the stations that are up and online have the same entries. |
| `sort RESIDENT at ADDRESS on DATE` | Prints every station's answer, or just one's after `at STATION`. |

The exit code is 0 even if letters are held, 1 if `settle` gives up, and 2 for a bad scenario or option.

## How it works
Each station keeps a journal that only grows (src/journal.stet). In each round, it tells a random peer
what it has, and is sent the rest (station, network). To sort a letter (sorting), it takes the
resident's orders in force, sets aside those that a move back home has ended (homecomings,
households), and follows the others from address to address (directions, routes). NOTES.md has the
rules in detail.

## What's proved
- A letter follows an unbroken chain of orders from its address. Each is for that resident or their
  household, covers the sorting date, and has no cancellation in the station's journal.
- Stations with the same entries give the same route, in whatever order those arrived. So a
  cancellation works before its order as well as after.
- A letter never follows the household's order past the resident's own from the same address, unless
  a later order leads back there.
- Of the orders that stand at an address, none is followed while another of its kind (personal or
  household) leads elsewhere, unless that one has been replaced by an order that isn't concurrent
  with it. Otherwise the address is in dispute.
- A letter is never forwarded from, or delivered to, an address where the orders in force for that
  resident are in dispute, even after a move back home.
- Working out a route never goes on for ever.
- What a counter accepts goes into its journal, and nothing that a station does, including a crash,
  loses or changes an entry there. The entries that a peer picks for its reply include all those that
  it has and the asker lacked.

## What's only tested
- Telling a move back home from a loop, and so that letters aren't held needlessly. The tests try every
  ring of up to four orders, and check against where people really live, for every story of up to
  five moves among four addresses by a household and one member, and for longer random ones.
- Recording what a counter knew, which decides whether two orders are concurrent.
- That a household's dispute holds a member's letters again once their own order has ended.
- That all stations end up with every entry, despite losses, repeats, delays and crashes.
- Reading scenarios, and the printed words.

test/run.sh sorts 2,000 households' letters at 8 stations, in about 2 seconds.
