# Away Match Bus Caravan

A console for rehearsing a supporters' club's overnight trip. Twelve buses leave Belo Horizonte, and
have to be at Mairiporã, outside São Paulo, when the escort goes. It's a web page with no server,
written in Stet, whose pages are experimental.

    stet run --watch    # serves the page
    stet test           # some of the tests need Chromium
    stet prove

## Using it

- **Play** the night, or drag the clock to any minute. With no plan, the stops overflow and three buses are late.
- **Stagger the rests** spreads them over the stops, and may send the slowest buses first. To move a rest by hand, press its cell under *Safe departures*.
- Pick a bus on the road, and **hold it** or **break it down**. The page finds seats on the buses behind, offers a relief bus for whoever doesn't fit, and says how the night would end before you send the rescue.
- The tabs have the latest safe departure of each bus from each stop, a chart of the bays, and where every passenger is.
- **Set up** changes the hours and the tickets sold. The rehearsal is saved in the browser, and a change can be undone until the page is reloaded.

## The rules

| Rule | Proved | Only tested |
|-|-|-|
| Every passenger is on one bus or at one known stop. | A family has exactly one place, which is a stop or a bus that exists. Every minute of any rehearsal has all the families that set out. | That a family only moves to a bus or a stop beside it, and that a rescue gets everyone to the meeting point. |
| No bus is overfilled. | No bus has more than 44 people, counting those that it has promised to pick up. | |
| A transfer never splits a family. | Passengers have no place apart from their family's, and no family ever changes size. | |
| No plan skips a driver's rest. | Whatever its orders, a driver never has over 4 hours on the clock. Each minute on the move adds to it, and only 30 minutes of rest with no driving between clear it. In any 4½ hours a bus moves for 4 at most, however its rests are replanned. | That a plan's times come from running each bus exactly once a minute. |
| The latest safe departure is safe. | A bus that leaves by then makes the escort, whichever stops are full, if it gets no new hold, pickup, rest or breakdown. | That a minute later isn't safe, and that each stop is shown its own time. |

The sharing of bays, the choice of rests and of rescuers, and all that the page draws are only tested.
Both searches can miss a better plan. The claims say nothing about a call that panics.

## What the brief left open

- The towns are real. The distances are rounded, and the bays, speeds and people are made up. The roster and the route can't be edited on the page.
- A bus has one driver, who rests 30 minutes for every 4 hours. Without a plan, that's at the last stop within reach. A hold or a pickup never counts as rest.
- A rest takes 60 minutes if the stop has no bay free when the bus pulls in. A pickup takes 8.
- "Safe" allows for every later rest overflowing. So a bus can leave later than is safe, and still be forecast on time.
- Fans stay on a bus that breaks down on the road, and get off one that breaks down at a stop. No bus turns back.
- A relief bus can always be hired from the last town, and leaves it after 45 minutes.
- A bus that arrives in the escort's own minute is on time.
- The forecast uses only what has happened by the minute on the clock. A change made in the past drops the events after it.

## The code

site/src/rules/ has the rules and their claims, with no vars or views. Start with bus.stet,
manifest.stet and rehearsal.stet. The state is in console.stet, playback.stet and proposal.stet, and
site/src/views/ draws it.

It uses Stet's look, icons, data_table, undo, dialog, toasts, tabs, tooltips and shortcuts. It leaves
out extra/zoomable, since the road fits a desktop and only has to scroll sideways on a phone,
extra/panes, since the page scrolls as one, and combobox, since the passenger table has its own search.
