const styles: [u8] = embed "../../style.css"

test "the buttons and the card have the same colors as the picture" {
  for flavor in Flavor.all {
    expect styles.contains(".{flavor.name} \{ --sugar: #{flavor.hex.hex(6)}; }")
  }
}
