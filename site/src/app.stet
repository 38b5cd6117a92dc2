import ./art/artwork
import ./art/picture { Picture }
import ./rules/offers { opening_offers }
import ./rules/poster { Poster }

view Page() {
  live posters = opening_offers().map(job => Poster(job, [:blue, :yellow, :pink]))

  <Picture scene={:sheet(@posters.map(poster => artwork.as_printed(poster)))} pixels={1000}/>
}
