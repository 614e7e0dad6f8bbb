import browser
import icons { Icon }

pub view DownloadButton(children: view(), ...button) {
  <button ...><Icon name={icons.download}/> children()</button>
}

pub fn download(name: Str, text: Str) { Files.download(File([text], name)) }
