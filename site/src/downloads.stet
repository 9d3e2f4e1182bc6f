// The one way that anything leaves the page.
import browser
import ./rules/exports { Format }
import ./rules/sharing { Shared }

pub fn download(shared: Shared, format: Format) {
  Files.download(File([exports.contents(shared, format)], exports.file_name(shared, format)))
}
