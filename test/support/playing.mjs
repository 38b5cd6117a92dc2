// Steps that the scripts share.
export const mesmo = "The Great Mesmo"
export const lolly = "Lolly's Sweets"

// The day, the till and the stars.
export const standing = tab => tab.texts("#day, #cash, #stars")

export async function layOutFirstSheet(tab) {
  for (const client of [mesmo, lolly]) {
    await tab.click(`Accept ${client}`, `Put on sheet: ${client}`)
  }

  await tab.click("Yellow", "Pink", "Blue")
}
