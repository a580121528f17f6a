// What codes mean to the people who have them. Every copy of the page has to agree with this list,
// so if a test here fails, put back whatever was reordered or renamed.
import ./code
import ./forms { form_name }
import ./genes { Feature, Genome }
import ./parcel { Parcel }
import ./samples

// Each has its kind, its generation, its sender, and its forms, with a hidden one after a slash.
// The codes were worked out apart from this program.
const sent_codes = """
  S26A-EJP2-2Z29-NH4T seed 0 Little Heron Landing: Round Saffron/Coral Veined/Freckled Wheel/Moth Starfish/Lantern Tendril
  P37B-FK23-5Y3A-P54P pollen 1 Great Whale Harbor: Round/Lance Coral Freckled Double/Moth Pearls/Lantern Blade
  S48C-GM34-8X4B-QM2X seed 2 Far Turtle Light: Lance Shell/Lagoon Plain/Banded Moth Whiskers/Lantern Blade/Paddle
  P59D-HN45-BW5C-RWSZ pollen 3 Old Herring Crag: Round/Heart Saffron/Lagoon Dipped/Banded Simple/Pompon Nautilus/Lantern Paddle
  S6AE-JP56-EV6D-SDQ9 seed 4 North Limpet Tor: Lance/Heart Coral/Lagoon Veined/Banded Compass/Pompon Lantern Blade/Fern
  P7BF-K267-HU7E-TZDX pollen 5 South Cockle Ledge: Heart Lagoon Freckled/Banded Wheel/Pompon Button Paddle/Fern
  S8CG-M378-MT8F-UGB7 seed 6 East Oyster Spit: Round/Spoon Shell/Orchid Banded Double/Pompon Button/Starfish Fern
  P9DH-N489-QS9G-VS39 pollen 7 West Urchin Dune: Lance/Spoon Saffron/Orchid Plain/Peacock Moth/Pompon Starfish Blade/Holly
  SAEJ-P59A-TRAH-W9ZH seed 8 Misty Anchor Rest: Heart/Spoon Coral/Orchid Dipped/Peacock Pompon Button/Pearls Paddle/Holly
  PBFK-26AB-WQBJ-XVCN pollen 9 Windy Kettle Reach: Spoon Lagoon/Orchid Veined/Peacock Simple Starfish/Pearls Fern/Holly
  SCGM-37BC-ZPCK-YCAW seed 10 Sunny Fiddle Roost: Round/Fringe Orchid Freckled/Peacock Simple/Compass Pearls Holly
  PDHN-48CD-4NDM-ZN2Y pollen 11 Salty Biscuit Folly: Lance/Fringe Shell/Midnight Banded/Peacock Compass Button/Whiskers Blade/Kelp
  SEJP-59DE-7MEN-25Y8 seed 12 Sleepy Candle Isle: Heart/Fringe Saffron/Midnight Peacock Simple/Wheel Starfish/Whiskers Paddle/Kelp
  PFK2-6AEF-AKFP-3RZF pollen 13 Lonely Thimble Skerry: Spoon/Fringe Coral/Midnight Plain Compass/Wheel Pearls/Whiskers Fern/Kelp
  SGM3-7BFG-DJGQ-48XQ seed 14 Merry Bell Cay: Fringe Lagoon/Midnight Plain/Dipped Wheel Whiskers Holly/Kelp
  PHN4-8CGH-GHHR-5HPS pollen 15 Hidden Pepper Rock: Round/Flame Orchid/Midnight Dipped Simple/Double Button/Nautilus Kelp
  SJP5-9DHJ-KGJS-6ZM2 seed 16 Crooked Ginger Holm: Lance/Flame Midnight Plain/Veined Compass/Double Starfish/Nautilus Blade/Tendril
  PK26-AEJK-PFKT-7MBZ pollen 17 Silver Mango Atoll: Heart/Flame Shell Dipped/Veined Wheel/Double Pearls/Nautilus Paddle/Tendril
  SM37-BFKM-SEMU-8499 seed 18 Golden Clover Reef: Spoon/Flame Shell/Saffron Veined Double Whiskers/Nautilus Fern/Tendril
  PN48-CGMN-VDNV-9DZB pollen 19 Amber Thistle Stack: Fringe/Flame Saffron Plain/Freckled Simple/Moth Nautilus Holly/Tendril
  SP59-DHNP-YCPW-AVXK seed 20 Green Bramble Haven: Flame Shell/Coral Dipped/Freckled Compass/Moth Button/Lantern Kelp/Tendril
  P26A-EJPQ-3BQX-BGBX pollen 21 Blue Moon Sands: Round Saffron/Coral Veined/Freckled Wheel/Moth Starfish/Lantern Tendril
  S37B-FK2R-6ARY-CAHZ seed 22 High Comet Shoal: Round/Lance Coral Freckled Double/Moth Pearls/Lantern Blade
  P48C-GM3S-99SZ-DK93 pollen 23 Low Mermaid Ness: Lance Shell/Lagoon Plain/Banded Moth Whiskers/Lantern Blade/Paddle
  S59D-HN4T-C8T2-E37B seed 24 Outer Gannet Point: Round/Heart Saffron/Lagoon Dipped/Banded Simple/Pompon Nautilus/Lantern Paddle
  P6AE-JP5U-F7U3-FCXD pollen 25 Inner Puffin Head: Lance/Heart Coral/Lagoon Veined/Banded Compass/Pompon Lantern Blade/Fern
  S7BF-K26V-J6V4-G6T9 seed 26 Lost Otter Bank: Heart Lagoon Freckled/Banded Wheel/Pompon Button Paddle/Fern
  P8CG-M37W-N5W5-HFJB pollen 27 Wild Seal Cove: Round/Spoon Shell/Orchid Banded Double/Pompon Button/Starfish Fern
  S9DH-N48X-R4X6-JXGK seed 28 Quiet Tern Bay: Lance/Spoon Saffron/Orchid Plain/Peacock Moth/Pompon Starfish Blade/Holly
  PAEJ-P59Y-U3Y7-K88N pollen 29 Stormy Petrel Sound: Heart/Spoon Coral/Orchid Dipped/Peacock Pompon Button/Pearls Paddle/Holly
  SBFK-26AZ-X2Z8-M2SY seed 30 Lucky Curlew Strand: Spoon Lagoon/Orchid Veined/Peacock Simple Starfish/Pearls Fern/Holly
  """

fn forms_of(genome: Genome, feature: Feature) -> Text {
  (shown, hidden) = (form_name(genome.shown(feature)), form_name(genome.hidden(feature)))
  if shown == hidden { shown } else { "{shown}/{hidden}" }
}

fn meaning_of(sent: Parcel) -> Text {
  features: [Feature; 6] = [:petal, :color, :marking, :crown, :eye, :leaf]
  named = features.map(feature => forms_of(sent.genome, feature)).join(" ")
  "{sent.kind.name} {sent.generation} {sent.sender().name()}: {named}"
}

test "codes that have been sent still name the same islands and forms" {
  for line in sent_codes.lines() {
    sent = samples.parcel_in(line.cut(' ').0)
    expect "{code.write(sent)} {meaning_of(sent)}" == line
  }
}

test "those codes have every word of an island's name, and every pair of each feature" {
  parcels = sent_codes.lines().map(line => samples.parcel_in(line.cut(' ').0))
  for place in 0..3 {
    expect Set.of(parcels.map(sent => sent.sender().words()[place])).size == 31
  }

  for feature in Feature.all {
    expect Set.of(parcels.map(sent => sent.genome.pair(feature))).size == 21
  }
}

// These want lists were worked out in the same way, and have every form between them.
const sent_lists = """
  W2Z9-2223-A262-423A-V62 Little Mermaid Stack, day 1: Round Saffron Veined Double Nautilus Tendril
  W7YA-22Z4-23A2-6282-W4F South Comet Haven, day 31: Lance Coral Freckled Moth Lantern Blade
  WCXB-2326-2423-A3A2-8CG Sunny Moon Sands, day 32: Heart Lagoon Banded Pompon Button Paddle
  WHWC-322A-2628-2423-A2U Hidden Bramble Shoal, day 962: Spoon Orchid Peacock Simple Starfish Fern
  WPVD-PU62-3A3A-2624-49G Green Thistle Ness, day 20000: Fringe Midnight Plain Compass Pearls Holly
  WUUE-ZZZ2-8242-3A26-GFK Inner Clover Point, day 29791: Flame Shell Dipped Wheel Whiskers Kelp
  """

test "want lists that have been sent still name the same islands, days and forms" {
  for line in sent_lists.lines() {
    :want_list(list) = code.read(line.cut(' ').0) else panic("it's a parcel")
    named = list.forms().map(gene => "{form_name(gene)}").join(" ")
    expect "{code.write_list(list)} {list.isle.name()}, day {list.day}: {named}" == line
  }
}
