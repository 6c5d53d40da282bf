]zFn6ÓøM¨U·»0êºÁ:’þNóªTÖr-_0žÌœ«p¹