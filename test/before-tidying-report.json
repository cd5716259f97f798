{"id":"066494366541d8affeada0ce4b03c8fa","name":"Dusk","needed_separation":null,"lacking_evidence":["typical","protan","tritan","monochrome"],"pairs":[{"id":"066494366545c0ac69876a5f9c51cc25","name":"text / note","colors":{"first":"#808080","second":"#888888"},"separation":3,"suggestion":null,"lacking_evidence":["typical","protan","tritan","monochrome"],"groups":[{"vision":"typical","answers":0,"estimate":null,"checks":0,"rejected":null},{"vision":"protan","answers":36,"estimate":16,"checks":0,"rejected":{"first":"#6a6a6a","second":"#9e9e9e"}},{"vision":"deutan","answers":36,"estimate":16,"checks":0,"rejected":{"first":"#6f6f6f","second":"#989898"}},{"vision":"tritan","answers":0,"estimate":null,"checks":0,"rejected":null},{"vision":"monochrome","answers":0,"estimate":null,"checks":0,"rejected":null}]}],"palette":{"colors":[{"name":"text","color":"#808080","suggested":null,"is_fixed":true},{"name":"note","color":"#888888","suggested":null,"is_fixed":true}],"status":"no_fit","blocking":["066494366545c0ac69876a5f9c51cc25"]}}