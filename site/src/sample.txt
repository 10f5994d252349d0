Bus Stop Atlas 10m
  > Read the one-page README: who rides, what the city asked for, and where to ask for help.
  Rider map 20m
    > Run the site on your laptop, and skim docs/map.md.
    Stop popups 10m
      > Look at popup.js and its three examples.
      Show shelter and bench icons 30m #javascript
        > The icons are ready in assets/amenities.
      Add the next three departures 40m #javascript
      Make popups work by keyboard 45m #javascript #accessibility
    Fix the legend on phones 30m #css
    Choose colorblind-safe route colors 25m #design
    Rebuild the map to work offline 170m #javascript
  Stop data 20m
    > Watch the short GTFS primer, and open stops.csv.
    Merge duplicate stops 40m #python
    Check the feed every night 45m #python
    Curb ramp audit 15m
      > Read the audit guide, with its photos of good and bad ramps.
      Audit Route 9 from street photos 25m
      Audit Route 14 from street photos 30m
      Chart ramp gaps by ward 35m #python
  Outreach 15m
    > Read the style guide and last month's rider interviews.
    Draft the rider survey 35m #writing
    Design a flyer for shelters 45m #design
    Translate the flyer into Spanish 25m #spanish
      after: Design a flyer for shelters
    Translate the flyer into Somali 30m #somali
      after: Design a flyer for shelters
    Write the note to city council 40m #writing
