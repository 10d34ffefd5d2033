import codec

const style_sheet: [u8] = embed "../style.css"

// What anyone would call each color, as red, green and blue.
table plain_shade(dye: Dye) -> [Int; 3] {
  :clear  => [255, 255, 255]
  :red    => [255, 0, 0]
  :yellow => [255, 255, 0]
  :blue   => [0, 80, 255]
  :orange => [255, 140, 0]
  :green  => [0, 200, 0]
  :violet => [150, 0, 220]
  :mud    => [110, 80, 50]
}

fn styled_shade(dye: Dye) -> List<u8> {
  (_, rest) = style_sheet.cut_bytes("[data-dye=\"{dye.name}\"] \{ --dye: #")
  codec.from_hex((rest else panic("the dye has no shade"))[..6]) else panic("it isn't in hex")
}

test "each dye's shade looks more like its own color than like any other dye's" {
  dye = each(Dye.all)
  shade = styled_shade(dye)
  nearest = Dye.all.min_by(other => {
    [0, 1, 2].sum(channel => (plain_shade(other)[channel] - shade[channel]).pow(2))
  })

  expect nearest == dye
}
